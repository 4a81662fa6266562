import test_tabs { css, open_tab, wait }

with test_tabs

test "there are three panes, with a night sky behind them" {
  tab = open_tab("/")
  wait(100ms)
  expect tab.count(css(".pane")) == 3
  sky = tab.color_at(css(".pane-west canvas.glass"), 40.0, 12.0)
  expect sky.a == 255 and sky.r < sky.b < 100
}
