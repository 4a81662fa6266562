import test_tabs { BrowserTab, css, open_tab, wait }
import ./helpers {
  cat_says, cross, dot, dot_west_pane, finish_night, inlet, label_all, open_game, outlooks,
  readings, release,
}

with test_tabs

test "there are three panes, with a night sky behind them" {
  tab = open_tab("/")
  wait(100ms)
  expect tab.count(css(".pane")) == 3
  sky = tab.color_at(css(".pane-west canvas.glass"), 40.0, 12.0)
  expect sky.a == 255 and sky.r < sky.b < 100
}

test "the night that README.md walks through goes as it says, and can be examined at dawn" {
  set_time_limit(2m)
  tab = open_game()
  dot(tab, 0, [1, 5])
  dot(tab, 1, [1, 2, 4])
  dot(tab, 2, [8, 1, 6, 3])
  expect outlooks(tab) == ["At worst 142 ways left.", "", ""]
  expect cat_says(tab).starts_with("Drops react where their grooves join.")
  tab.click("Release the west pane")
  expect cat_says(tab).starts_with("There they go.")
  wait(6s)
  expect tab.texts(css(".dishes b")) == ["red liquid", "green liquid", "fizzing red Pearl"]
  expect tab.is_visible("2 ways to label the shelf are left.")

  dot(tab, 5, [6, 7])
  expect outlooks(tab) == ["", "Sure to settle it.", ""]
  release(tab, "middle")
  expect tab.texts(css("#dish-5 b")) == ["blue liquid"]
  expect cat_says(tab)
    == "The dishes now settle every label. Examine the one with the fewest readings, and work outward."
  label_all(tab, ["Ash", "Fable", "Gloam", "Echo", "Dusk", "Brine", "Cinder", "Hush"])
  tab.click("Hand in labels (8 of 8)")
  expect tab.is_visible("8 of 8 right: Grand Alchemist")

  tab.click(css("#dish-0"))
  expect readings(tab) == ["Ash Dusk"] and tab.texts(css("dialog footer button")) == ["Close"]
}

test "the held bottle and the pencil outlast a change of night, but not a reload" {
  tab = open_game()
  tab.press("6")
  tab.click("Cross out")
  tab.click("Night 2")
  expect ["Bottle 6", "Cross out"].all(name => tab.attribute(name, "aria-pressed") == "true")
  tab.reload()
  expect ["Bottle 1", "Label"].all(name => tab.attribute(name, "aria-pressed") == "true")
}

test "a phone has no sideways scrolling but the window's, and can play the last pane" {
  tab = open_game()
  tab.resize(360, 740)
  tab.tap("Bottle 6")
  tab.tap(inlet(7, 0))
  tab.tap("Bottle 7")
  tab.tap(inlet(7, 1))
  dot(tab, 6, [1, 2, 3, 4])
  release(tab, "east")
  expect not tab.overflows_horizontally(css("html"))
  tab.tap(css("#dish-7"))
  expect tab.is_visible("Dish VIII: blue liquid")
  tab.tap("Close")
  tab.tap(css("#dish-6"))
  expect not tab.overflows_horizontally(css("dialog, .readings, .readings td"))
}

test "a small laptop shows everything without scrolling" {
  tab = open_game()
  tab.resize(1366, 660)
  dot_west_pane(tab)
  release(tab, "west")
  page = tab.bounding_box(css("main"))
  expect page.y + page.height <= 660.0
  expect not tab.overflows_horizontally(css(".caption, .book dd"))
}

fn expect_to_fit(tab: BrowserTab, height: F64) {
  page = tab.bounding_box(css(".workshop"))
  expect page.y + page.height <= height and not tab.overflows_horizontally(css("html"))
}

// The dialog's last button shows without any scrolling.
fn expect_dialog_to_fit(tab: BrowserTab, opener: Str, closer: Str, height: F64) {
  tab.click(opener)
  (frame, button) = (tab.bounding_box(css("dialog")), tab.bounding_box(closer))
  expect 0.0 <= frame.y and button.y + button.height <= frame.y + frame.height <= height
  tab.click(closer)
}

test "forecasts, the instructions and five seals fit a laptop without scrolling" {
  set_time_limit(2m)
  (width, height) = each((1280, 800), (1366, 660))
  tab = open_game()
  tab.resize(width, height)
  dot_west_pane(tab)
  dot(tab, 5, [6, 7])
  dot(tab, 6, [1, 2, 3, 4])
  expect_to_fit(tab, F64(height))
  expect_dialog_to_fit(tab, "How to play", "To the window", F64(height))
  expect_dialog_to_fit(tab, "Forecast for dish III", "Close", F64(height))
  release(tab, "west")
  expect_to_fit(tab, F64(height))
  release(tab, "middle")
  finish_night(tab, ["Fable", "Ash", "Gloam", "Echo", "Dusk", "Brine", "Cinder", "Hush"])
  expect_to_fit(tab, F64(height))
  expect not tab.overflows_horizontally(css(".seals li"))
}

test "a phone can tap a dish for its forecast, which needs no sideways scrolling" {
  set_time_limit(2m)
  tab = open_game()
  tab.resize(360, 740)
  dot(tab, 6, [1, 2, 3, 4])
  expect not tab.overflows_horizontally(css("html, .outlook"))
  tab.tap(css(".unknown"))
  tab.tap(css(".looks span", text: "fizzing yellow Quartz"))
  expect tab.has_text(css(".summary"), "If it landed as fizzing yellow Quartz")
  expect not tab.overflows_horizontally(css("dialog, .looks, .readings, .readings td"))
  tab.tap("Close")
  expect_dialog_to_fit(tab, "Forecast for dish VII", "Close", 740.0)
}

test "a warning fits a window of 1280 by 800 beside a forecast" {
  tab = open_game()
  tab.resize(1280, 800)
  tab.store(:local, "diary", "damaged")
  tab.reload()
  dot(tab, 0, [1, 5])
  expect tab.is_visible("Dismiss")
  expect_to_fit(tab, 800.0)
}

test "clicking at random in the middle of a game breaks nothing" {
  set_time_limit(2m)
  tab = open_game()
  dot_west_pane(tab)
  release(tab, "west")
  dot(tab, 5, [6, 7])
  tab.run_random_steps(40)
}

// Tabs through the whole page in the middle of a game, and stops at the first control of each
// style.
fn at_each_kind_of_control(try_keys: fn(BrowserTab)) {
  tab = open_game()
  dot(tab, 0, [1, 5])
  dot(tab, 3, [2])
  release(tab, "west")
  label_all(tab, ["Ash", "Brine"])
  cross(tab, 3, "Ash")

  var styles = Set<Text>()
  tab.focus("Night 2")
  loop {
    style = tab.attribute(css(":focus"), "class") else ""
    if not styles.has(style) { try_keys(tab) }
    styles.add(style)
    if tab.is_focused(css(".square:last-child")) { return }
    tab.press("tab")
  }
}

test "the keys that only move about change nothing in the game, whichever control has the focus" {
  set_time_limit(4m)
  at_each_kind_of_control(tab => {
    saved = tab.stored(:local, "diary")
    for key in ["down", "down", "up", "right", "left", "end", "home", "pagedown", "pageup"] {
      tab.press(key)
      expect tab.stored(:local, "diary") == saved
    }

    tab.press("escape")
    expect tab.stored(:local, "diary") == saved
  })
}

test "a number picks up its bottle, whichever control has the focus" {
  set_time_limit(4m)
  at_each_kind_of_control(tab => {
    for number in [3, 8] {
      tab.press("{number}")
      expect tab.attribute("Bottle {number}", "aria-pressed") == "true"
    }
  })
}
