// Helpers that open the page, work it and read its words.
import shading { Vec2 }
import test_tabs { BrowserTab, css, open_blank_tab, wait }

pub fn open_lawn(is_hurried: Bool = false) -> BrowserTab {
  tab = open_blank_tab()
  tab.add_gpu()
  tab.resize(960, 600)
  tab.visit("/")
  tab.set_gpu_drawing(false)
  if is_hurried { tab.click("Hurry") }
  wait(50ms)
  tab
}

pub fn open_without_gpu(width: Int = 960, height: Int = 600, is_phone: Bool = false) -> BrowserTab {
  tab = open_blank_tab()
  if is_phone { tab.add_touch_screen() }
  tab.resize(width, height)
  tab.visit("/")

  // Asking this moves the test to Chromium. The simulated browser gives the canvas no size.
  expect tab.bounding_box(css("canvas")).width == F64(width)
  wait(50ms)
  tab
}

pub fn open_phone(width: Int, height: Int) -> BrowserTab {
  open_without_gpu(width, height, is_phone: true)
}

// A software GPU is slow, so only the last frames are drawn.
pub fn let_pass(tab: BrowserTab, time: Duration) {
  tab.set_gpu_drawing(false)
  tab.set_frame_rate(20)
  wait(time - 150ms)
  tab.set_frame_rate(60)
  wait(115ms)
  tab.set_gpu_drawing(true)
  wait(35ms)
}

pub fn point_to(tab: BrowserTab, pixel: Vec2) { tab.point_at(css("canvas"), pixel.x, pixel.y) }

pub fn drag(tab: BrowserTab, from: Vec2, to: Vec2) {
  point_to(tab, from)
  tab.pointer_down()
  for step in 1..=10 {
    at = from.mix(to, F32(step) / 10)
    point_to(tab, at)
  }

  tab.pointer_up()
}

pub fn visit_another_tab(tab: BrowserTab) {
  tab.hide()
  wait(1s)
  tab.show()
}

// The four figures of the balance, in milligrams.
pub fn figures(tab: BrowserTab) -> List<Int> {
  tab.texts(css(".balance dd"))
    .filter_map(text => text.replace(",", "").replace(".", "").replace(" g", "").to_int())
}

// Runs a paused lawn for half a second, and reads what the watched worm is doing then.
pub fn caption_soon(tab: BrowserTab) -> List<Text> {
  tab.click("Pause")
  wait(500ms)
  tab.click("Pause")
  wait(300ms)
  tab.texts(css(".caption")).map(caption => caption.cut_text(" This worm is ").0)
}

// Fourteen seconds into every visit, Follow picks a worm that's in a tug of war over a birch leaf.
pub fn pause_on_tug_of_war(tab: BrowserTab) {
  wait(14s)
  tab.click("Pause")
  tab.click("Follow")
  wait(6s)
}
