import test_tabs { css }
import ../steps { label, open_game, tags }

with test_tabs

test "the grid and the tags show the same labels, and a label is only ever on one bottle" {
  tab = open_game()
  tab.click("Bottle 2 as Dusk: blank")
  expect tags(tab) == ["", "dusk", "", "", "", "", "", ""]
  expect tab.count(css(".ruled-out")) == 14
  label(tab, 8, "Dusk")
  expect tags(tab) == ["", "", "", "", "", "", "", "dusk"]
  expect tab.name_of(css(".labeled")) == "Bottle 8 as Dusk: labeled"
  label(tab, 8, "?")
  expect tab.count(css(".labeled")) == 0
}

test "a second click rubs a mark out, and peeling the labels leaves the crosses" {
  tab = open_game()
  tab.click("Bottle 1 as Ash: blank")
  tab.click("Cross out")
  tab.click("Bottle 3 as Echo: blank")
  tab.click("Bottle 4 as Hush: blank")
  tab.click("Bottle 4 as Hush: crossed")
  tab.click("Peel labels")
  expect tab.name_of(css(".square:not(.blank)")) == "Bottle 3 as Echo: crossed"
  expect tab.is_disabled("Peel labels")
}
