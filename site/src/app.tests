// The page as a whole. page/ has the tests of its parts, and their helpers.
import test_tabs { css, open_tab, wait }
import ./page/driving { figures, let_pass, open_lawn, open_without_gpu }
import ./page/looking { expect_mostly, is_pink, worm_middles }
import ./page/twin { twin_after }

with test_tabs

test "a browser with no GPU is told so" {
  tab = open_tab("/")
  wait(50ms)
  expect tab.is_visible("This page needs WebGPU.")
}

test "the world carries on while the GPU is lost, and is drawn again when it's back" {
  set_time_limit(20m)
  (tab, world) = (open_lawn(), twin_after(5050ms))
  tab.lose_gpu(missing_for: 1s)
  let_pass(tab, 5s)
  expect_mostly(tab, world, worm_middles(world), is_pink)
}

test "Pause takes the place of Hurry, and ending it brings back the natural pace" {
  set_time_limit(20m)
  (tab, lit) = (open_without_gpu(), css("button[aria-pressed=true]"))
  tab.click("Hurry")
  tab.click("Pause")
  expect tab.texts(lit) == ["Scatter", "Pause"]
  tab.click("Pause")
  expect tab.texts(lit) == ["Scatter"]

  wait(10s)
  tab.click("Pause")
  wait(300ms)
  tally = twin_after(10_050ms).lawn.litter.ledger.tally()
  expect figures(tab) == [tally.surface, tally.underground, tally.castings, tally.fallen]
}

test "a shower waits for the end of a pause" {
  set_time_limit(20m)
  tab = open_without_gpu()
  tab.click("Pause")
  wait(300ms)
  fallen = figures(tab)[3]
  tab.click("Shake")
  wait(4s)
  expect figures(tab)[3] == fallen

  tab.click("Pause")
  wait(3s)
  expect figures(tab)[3] > fallen + 90_000
}
