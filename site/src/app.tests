// The page as a whole. page/ has the tests of its parts, and their helpers.
import test_tabs { open_tab, wait }
import ./page/driving { let_pass, open_lawn }
import ./page/looking { expect_mostly, is_pink, worm_middles }
import ./page/twin { twin_after }

with test_tabs

test "a browser with no GPU is told so" {
  tab = open_tab("/")
  wait(50ms)
  expect tab.is_visible("This page needs WebGPU.")
}

test "the world carries on while the GPU is lost, and is drawn again when it's back" {
  set_time_limit(20m)
  (tab, world) = (open_lawn(), twin_after(5050ms))
  tab.lose_gpu(missing_for: 1s)
  let_pass(tab, 5s)
  expect_mostly(tab, world, worm_middles(world), is_pink)
}
