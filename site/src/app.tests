import test_tabs { css, open_tab, wait }
import ./steps { dot, dot_west_pane, inlet, open_game, release }

with test_tabs

test "there are three panes, with a night sky behind them" {
  tab = open_tab("/")
  wait(100ms)
  expect tab.count(css(".pane")) == 3
  sky = tab.color_at(css(".pane-west canvas.glass"), 40.0, 12.0)
  expect sky.a == 255 and sky.r < sky.b < 100
}

test "a phone has no sideways scrolling but the window's, and can play the last pane" {
  tab = open_game()
  tab.resize(360, 740)
  tab.tap("Bottle 6")
  tab.tap(inlet(7, 0))
  tab.tap("Bottle 7")
  tab.tap(inlet(7, 1))
  dot(tab, 6, [1, 2, 3, 4])
  release(tab, "east")
  expect not tab.overflows_horizontally(css("html"))
  tab.tap(css("#dish-7"))
  expect tab.is_visible("Dish VIII: blue liquid")
  tab.tap("Close")
  tab.tap(css("#dish-6"))
  expect not tab.overflows_horizontally(css("dialog, .readings, .readings td"))
}

test "a small laptop shows everything without scrolling" {
  tab = open_game()
  tab.resize(1366, 660)
  dot_west_pane(tab)
  release(tab, "west")
  page = tab.bounding_box(css("main"))
  expect page.y + page.height <= 660.0
  expect not tab.overflows_horizontally(css(".caption, .book dd"))
}

test "clicking at random in the middle of a game breaks nothing" {
  set_time_limit(2m)
  tab = open_game()
  dot_west_pane(tab)
  release(tab, "west")
  tab.run_random_steps(40)
}
