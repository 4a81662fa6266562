import test_tabs { BrowserTab, css, open_tab, wait }
import ./steps { dot, dot_west_pane, inlet, label_all, open_game, release }

with test_tabs

test "there are three panes, with a night sky behind them" {
  tab = open_tab("/")
  wait(100ms)
  expect tab.count(css(".pane")) == 3
  sky = tab.color_at(css(".pane-west canvas.glass"), 40.0, 12.0)
  expect sky.a == 255 and sky.r < sky.b < 100
}

test "a phone has no sideways scrolling but the window's, and can play the last pane" {
  tab = open_game()
  tab.resize(360, 740)
  tab.tap("Bottle 6")
  tab.tap(inlet(7, 0))
  tab.tap("Bottle 7")
  tab.tap(inlet(7, 1))
  dot(tab, 6, [1, 2, 3, 4])
  release(tab, "east")
  expect not tab.overflows_horizontally(css("html"))
  tab.tap(css("#dish-7"))
  expect tab.is_visible("Dish VIII: blue liquid")
  tab.tap("Close")
  tab.tap(css("#dish-6"))
  expect not tab.overflows_horizontally(css("dialog, .readings, .readings td"))
}

test "a small laptop shows everything without scrolling" {
  tab = open_game()
  tab.resize(1366, 660)
  dot_west_pane(tab)
  release(tab, "west")
  page = tab.bounding_box(css("main"))
  expect page.y + page.height <= 660.0
  expect not tab.overflows_horizontally(css(".caption, .book dd"))
}

test "clicking at random in the middle of a game breaks nothing" {
  set_time_limit(2m)
  tab = open_game()
  dot_west_pane(tab)
  release(tab, "west")
  tab.run_random_steps(40)
}

// Tabs through the whole page in the middle of a game, and stops at the first control of each
// style.
fn at_each_kind_of_control(try_keys: fn(BrowserTab)) {
  tab = open_game()
  dot(tab, 0, [1, 5])
  dot(tab, 3, [2])
  release(tab, "west")
  label_all(tab, ["Ash", "Brine"])
  tab.click("Cross out")
  tab.click("Bottle 3 as Ash: blank")

  var styles = Set<Text>()
  tab.focus("Night 2")
  loop {
    style = tab.attribute(css(":focus"), "class") else ""
    if not styles.has(style) { try_keys(tab) }
    styles.add(style)
    if tab.is_focused(css(".square:last-child")) { return }
    tab.press("tab")
  }
}

test "the keys that only move about change nothing in the game, whichever control has the focus" {
  set_time_limit(4m)
  at_each_kind_of_control(tab => {
    saved = tab.stored(:local, "diary")
    for key in ["down", "down", "up", "right", "left", "end", "home", "pagedown", "pageup"] {
      tab.press(key)
      expect tab.stored(:local, "diary") == saved
    }

    tab.press("escape")
    expect tab.stored(:local, "diary") == saved
  })
}

test "a number picks up its bottle, whichever control has the focus" {
  set_time_limit(4m)
  at_each_kind_of_control(tab => {
    for number in [3, 8] {
      tab.press("{number}")
      expect tab.attribute("Bottle {number}", "aria-pressed") == "true"
    }
  })
}
