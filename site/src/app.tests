// The page as a whole. page/ has the tests of its parts, and their helpers.
import shading { vec2 }
import test_tabs { css, open_tab, wait }
import ./page/driving { drag, figures, let_pass, open_lawn, open_without_gpu }
import ./page/looking { expect_mostly, is_pink, worm_middles }
import ./page/twin { twin_after }

with test_tabs

test "the figures and the caption go as README.md's first visit says" {
  set_time_limit(20m)
  tab = open_without_gpu()
  tab.set_frame_rate(20)
  wait(20s)
  expect figures(tab)[1] > 0

  tab.click("Pause")
  tab.click("Follow")
  wait(4s)
  expect tab.has_text(css(".caption"), "A tug of war")

  tab.click("Pause")
  tab.click(css("canvas"))
  wait(1s)
  expect tab.has_text(css(".caption"), "Resting in its burrow.")

  fallen = figures(tab)[3]
  tab.press("-")
  drag(tab, vec2(300, 300), vec2(600, 300))
  wait(300ms)
  expect figures(tab)[3] > fallen + 5000

  tab.click("Hurry")
  wait(70s)
  expect figures(tab)[2] > figures(tab)[3] * 4 / 5
}

test "a browser with no GPU is told so" {
  tab = open_tab("/")
  wait(50ms)
  expect tab.is_visible("This page needs WebGPU.")
}

test "the world carries on while the GPU is lost, and is drawn again when it's back" {
  set_time_limit(20m)
  (tab, world) = (open_lawn(), twin_after(5050ms))
  tab.lose_gpu(missing_for: 1s)
  let_pass(tab, 5s)
  expect_mostly(tab, world, worm_middles(world), is_pink)
}

test "Pause takes the place of Hurry, and ending it brings back the natural pace" {
  set_time_limit(20m)
  (tab, lit) = (open_without_gpu(), css("button[aria-pressed=true]"))
  tab.click("Hurry")
  tab.click("Pause")
  expect tab.texts(lit) == ["Scatter", "Pause"]
  tab.click("Pause")
  expect tab.texts(lit) == ["Scatter"]

  wait(10s)
  tab.click("Pause")
  wait(300ms)
  tally = twin_after(10_050ms).lawn.litter.ledger.tally()
  expect figures(tab) == [tally.surface, tally.underground, tally.castings, tally.fallen]
}

test "a shower waits for the end of a pause" {
  set_time_limit(20m)
  tab = open_without_gpu()
  tab.click("Pause")
  wait(300ms)
  fallen = figures(tab)[3]
  tab.click("Shake")
  wait(4s)
  expect figures(tab)[3] == fallen

  tab.click("Pause")
  wait(3s)
  expect figures(tab)[3] > fallen + 90_000
}
