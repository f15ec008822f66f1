import test_tabs { css, open_blank_tab, open_tab, wait }

with test_tabs

test "a browser with no GPU is told so" {
  expect open_tab("/").is_visible("This page needs WebGPU.")
}

test "the macaw is drawn" {
  tab = open_blank_tab()
  tab.add_gpu()
  tab.resize(300, 400)
  tab.visit("/")
  wait(50ms)
  breast = tab.color_at(css("canvas"), 120.0, 168.0)
  expect breast.r > 150 and breast.g < 90
}
