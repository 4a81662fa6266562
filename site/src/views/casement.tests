import test_tabs { css, wait }
import ../rules/panes { channels }
import ../helpers {
  dot, dot_west_pane, dots, finish_night, inlet, label, open_game, outlooks, release, true_labels,
}

with test_tabs

test "a groove takes the held bottle, swaps it for another, and is wiped by a second touch" {
  tab = open_game()
  dot(tab, 1, [3, 8, 3])
  expect dots(tab) == "II: 3 8 3"
  tab.click("Bottle 6")
  tab.click(inlet(1, 1))
  expect tab.name_of(inlet(1, 1)) == "Groove 2 above dish II: bottle 6"
  tab.click(inlet(1, 1))
  expect tab.name_of(inlet(1, 1)) == "Groove 2 above dish II: empty"
}

test "a bottle can be dotted by the keyboard, or dragged to a groove" {
  tab = open_game()
  tab.press("5")
  tab.press_in(inlet(0, 0), "enter")
  tab.drag("Bottle 7", inlet(8, 2))
  expect dots(tab) == "I: 5, IX: - - 7"
}

test "Wipe clears only its own pane" {
  tab = open_game()
  expect tab.is_disabled("Wipe the west pane")
  dot(tab, 2, [1, 2])
  dot(tab, 3, [4])
  tab.click("Wipe the west pane")
  expect dots(tab) == "IV: 4"
}

test "an outlook follows its pane's dots, in every tab, and goes with a wipe" {
  set_time_limit(2m)
  (tab, other) = (open_game(), open_game())
  expect outlooks(tab) == ["", "", ""]
  dot(tab, 0, [1])
  expect outlooks(tab) == ["Would tell you nothing.", "", ""]
  tab.click(inlet(0, 1))
  expect outlooks(tab) == ["Would tell you nothing.", "", ""]
  tab.press("5")
  tab.click(inlet(0, 1))
  expect outlooks(tab) == ["At worst 14,400 ways left.", "", ""]
  label(tab, 1, "Ash")
  expect outlooks(tab) == ["At worst 14,400 ways left.", "", ""]
    and outlooks(other) == outlooks(tab)
  tab.click("Wipe the west pane")
  expect outlooks(tab) == ["", "", ""] and outlooks(other) == outlooks(tab)
}

test "outlooks go by the dishes that have landed, and not by other dots or running drops" {
  set_time_limit(2m)
  tab = open_game()
  dot_west_pane(tab)
  expect outlooks(tab) == ["At worst 142 ways left.", "", ""]
  dot(tab, 5, [6, 7])
  dot(tab, 7, [1, 2])
  unsure = "At worst 14,400 ways left."
  expect outlooks(tab) == ["At worst 142 ways left.", unsure, unsure]
  tab.click("Release the west pane")
  wait(3s)
  expect outlooks(tab) == ["", unsure, unsure]
  wait(3s)
  expect tab.texts(css(".ways-left")) == ["2 ways to label the shelf are left."]
  expect outlooks(tab) == ["", "Sure to settle it.", "Would tell you nothing."]
  release(tab, "middle")
  expect outlooks(tab) == ["", "", "Nothing left to learn."]
}

test "no outlook shows at dawn" {
  set_time_limit(2m)
  tab = open_game()
  dot(tab, 4, [1])
  expect outlooks(tab) == ["", "Would tell you nothing.", ""]
  finish_night(tab, true_labels)
  expect outlooks(tab) == ["", "", ""]
}

test "the rings of each dish share a tray that names it, and stand apart from the next dish's" {
  tab = open_game()
  tab.resize(each(1280, 360), 800)
  expect tab.texts(css(".tray")) == ["I", "II", "III", "IV", "V", "VI", "VII", "VIII", "IX"]
  var last_edge = 0.0
  for dish, channel in channels {
    tray = tab.bounding_box(css("#tray-{dish}"))
    expect tray.x > last_edge + 8.0
    last_edge = tray.x + tray.width
    for groove in 0..channel.width {
      ring = tab.bounding_box(inlet(dish, groove))
      expect tray.x <= ring.x and ring.x + ring.width <= last_edge
    }
  }
}
