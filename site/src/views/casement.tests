import test_tabs { css }
import ../steps { dot, inlet, open_game }

with test_tabs

test "a groove takes the held bottle, swaps it for another, and is wiped by a second touch" {
  tab = open_game()
  dot(tab, 1, [3, 8, 3])
  expect tab.texts(css(".dotted")) == ["3", "8", "3"]
  tab.click("Bottle 6")
  tab.click(inlet(1, 1))
  expect tab.name_of(inlet(1, 1)) == "Groove 2 above dish II: bottle 6"
  tab.click(inlet(1, 1))
  expect tab.name_of(inlet(1, 1)) == "Groove 2 above dish II: empty"
}

test "a bottle can be dotted by the keyboard, or dragged to a groove" {
  tab = open_game()
  tab.press("5")
  tab.press_in(inlet(0, 0), "enter")
  tab.drag("Bottle 7", inlet(8, 2))
  expect tab.texts(css(".dotted")) == ["5", "7"]
}

test "Wipe clears only its own pane" {
  tab = open_game()
  expect tab.is_disabled("Wipe the west pane")
  dot(tab, 2, [1, 2])
  dot(tab, 3, [4])
  tab.click("Wipe the west pane")
  expect tab.texts(css(".dotted")) == ["4"]
}
