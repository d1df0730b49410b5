import test_tabs { BrowserTab, TestColor, css, open_blank_tab, open_tab, wait }

with test_tabs

fn open_lawn() -> BrowserTab {
  tab = open_blank_tab()
  tab.add_gpu()
  tab.resize(960, 600)
  tab.visit("/")
  wait(50ms)
  tab
}

fn colors_along(tab: BrowserTab, x: F64, y: F64) -> List<TestColor> {
  List.filled_by(20, step => tab.color_at(css("canvas"), x + F64(step) * 3.0, y))
}

test "the grass is green, and brightest under the lantern" {
  tab = open_lawn()
  (middle, corner) = (colors_along(tab, 450.0, 300.0), colors_along(tab, 10.0, 580.0))
  expect middle.count(color => color.g > color.r and color.g > color.b) > 10
  expect middle.sum(color => color.r) > corner.sum(color => color.r) * 3 / 2
}

test "a browser with no GPU is told so" {
  tab = open_tab("/")
  wait(50ms)
  expect tab.is_visible("This page needs WebGPU.")
}
