import test_tabs { css }
import ../helpers { cross, hand_in_anyway, label, label_all, open_game, tags }

with test_tabs

test "the grid and the tags show the same labels, and a label is only ever on one bottle" {
  tab = open_game()
  tab.click("Bottle 2 as Dusk: blank")
  expect tags(tab) == ["", "dusk", "", "", "", "", "", ""]
  expect tab.count(css(".ruled-out")) == 14
  label(tab, 8, "Dusk")
  expect tags(tab) == ["", "", "", "", "", "", "", "dusk"]
  expect tab.name_of(css(".labeled")) == "Bottle 8 as Dusk: labeled"
  label(tab, 8, "?")
  expect tab.count(css(".labeled")) == 0
}

test "a second click rubs a mark out, and peeling the labels leaves the crosses" {
  tab = open_game()
  tab.click("Bottle 1 as Ash: blank")
  tab.click("Cross out")
  tab.click("Bottle 3 as Echo: blank")
  tab.click("Bottle 4 as Hush: blank")
  tab.click("Bottle 4 as Hush: crossed")
  tab.click("Peel labels")
  expect tab.name_of(css(".square:not(.blank)")) == "Bottle 3 as Echo: crossed"
  expect tab.is_disabled("Peel labels")
}

test "at dawn the notes tell right labels from wrong ones, and mark the true squares" {
  set_time_limit(2m)
  tab = open_game()
  cross(tab, 2, "Fable")
  cross(tab, 3, "Ash")
  swapped = ["Fable", "Ash", "Gloam", "Echo", "Dusk", "Brine", "Cinder", "Hush"]
  label_all(tab, swapped)
  for i, name in swapped { expect tab.is_visible("Bottle {i + 1} as {name}: labeled") }
  expect tab.count(css(".wrong, .missed, .square small")) == 0

  hand_in_anyway(tab)
  for name in [
    "1 as Fable: labeled, wrong", "2 as Ash: labeled, wrong", "1 as Ash: blank, but true",
    "2 as Fable: crossed, but true", "3 as Ash: crossed",
  ] {
    expect tab.is_visible("Bottle {name}")
  }

  for i in 2..8 {
    expect tab.is_visible("Bottle {i + 1} as {swapped[i]}: labeled, right")
  }

  expect tab.texts(css(".square small")) == ["true", "wrong", "wrong", "true"]
  expect tab.count(css(".labeled:not(.wrong) svg")) == 6 and tab.count(css(".missed")) == 2
}
