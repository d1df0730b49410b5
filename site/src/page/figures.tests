// What the panels say.
import test_tabs { BrowserTab, css, open_tab, wait }
import ./driving { figures, open_lawn, open_without_gpu }
import ./twin { twin_after }

with test_tabs

// The worms, the cocoons, and how many have hatched and left.
fn population(tab: BrowserTab) -> List<Int> {
  tab.texts(css(".population dd")).filter_map(text => text.replace(",", "").to_int())
}

test "the figures start with everything on the surface, and add up as the worms work" {
  set_time_limit(20m)
  tab = open_lawn(is_hurried: true)
  expect tab.texts(css(".balance dt"))
    == ["On the surface", "Underground", "In castings", "All that fell"]
  carpet = figures(tab)[3]
  expect carpet > 2_000_000 and figures(tab) == [carpet, 0, 0, carpet]

  wait(6s)
  [surface, underground, castings, fallen] = figures(tab) else panic("a figure is missing")
  expect surface > underground > castings > 0
  expect surface + underground + castings == fallen > carpet
}

test "each figure, and its share of the bar, is the ledger's to the milligram" {
  set_time_limit(20m)
  tab = open_tab("/")
  tab.click("Hurry")
  wait(6050ms)
  tab.click("Pause")
  wait(300ms)

  ledger = twin_after(6050ms, is_hurried: true).lawn.litter.ledger
  (above, below) = (ledger.leaves.sum(leaf => leaf.above), ledger.leaves.sum(leaf => leaf.below))
  shares = [above, below, ledger.castings.sum()]
  expect figures(tab) == shares[..] + [ledger.fallen]

  whole = tab.bounding_box(css(".shares")).width
  for index, part in [
    css(".shares .surface"),
    css(".shares .underground"),
    css(".shares .castings"),
  ] {
    expect tab.bounding_box(part).width
      .is_near(whole * F64(shares[index]) / F64(ledger.fallen), 0.5)
  }
}

test "the figures count the worms and cocoons, and those that have hatched and left" {
  set_time_limit(20m)
  tab = open_without_gpu()
  expect tab.texts(css(".population dt")) == ["Worms", "Cocoons", "Hatched", "Left"]
  expect population(tab) == [2160, 0, 0, 0]

  tab.click("Hurry")
  tab.set_frame_rate(20)
  for _ in 0..16 {
    wait(5s)
    [worms, _, hatched, left] = population(tab) else panic("a figure is missing")
    expect worms == 2160 + hatched - left
  }

  tab.set_frame_rate(60)
  tab.click("Pause")
  wait(300ms)
  paused = population(tab)
  wait(60s)
  expect population(tab) == paused

  [worms, cocoons, hatched, left] = paused else panic("a figure is missing")
  expect worms > hatched > left > cocoons > 0

  tab.resize(320, 568)
  expect not tab.overflows_horizontally(css("header, dl"))
  for figure in tab.bounding_boxes(css("dd")) { expect figure.x + figure.width <= 320.0 }
}

test "nothing changes while the lawn is paused" {
  set_time_limit(20m)
  tab = open_lawn()
  tab.click("Pause")
  wait(1s)
  before = figures(tab)
  wait(3s)
  expect figures(tab) == before

  tab.click("Pause")
  wait(3s)
  expect figures(tab) != before
}

test "the hint says what the chosen tool does" {
  tab = open_tab("/")
  expect tab.is_visible("Drag to scatter leaves. Tap to stamp. Scroll or pinch to zoom.")
  tab.click("Rake")
  expect tab.is_visible("Drag to rake up a pile. Tap to stamp. Scroll or pinch to zoom.")
  expect tab.texts(css("button[aria-pressed=true]")) == ["Rake"]
  tab.click("Pull")
  expect tab.is_visible("Drag a leaf to pull it. Tap to stamp. Scroll or pinch to zoom.")
  expect tab.texts(css("button"))[1..3] == ["Rake", "Pull"]
}

test "the page says when the lawn is full" {
  set_time_limit(20m)
  tab = open_lawn()
  for _ in 0..25 { tab.click("Shake") }
  wait(3s)
  expect tab.is_visible("The lawn can't hold more leaves until the worms have eaten some.")
}
