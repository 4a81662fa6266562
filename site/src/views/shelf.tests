import test_tabs
import ../helpers { cross, dot, dots, label_all, open_game, tag, tags }

with test_tabs

test "going down a tag's list with the arrows leaves the other labels and the crosses alone" {
  tab = open_game()
  label_all(tab, ["Ash", "Brine", "Cinder"])
  cross(tab, 4, "Ash")
  tab.focus(tag(4))
  for _ in 0..5 { tab.press("down") }
  expect tags(tab)[..3] == ["ash", "brine", "cinder"]
  expect tab.is_visible("Bottle 4 as Ash: crossed")
}

test "a number picks up its bottle just after a tag has been used" {
  tab = open_game()
  label_all(tab, ["Echo"])
  dot(tab, 0, [7])
  expect dots(tab) == "I: 7"
}

test "a tag is filled in by the arrows or a first letter, and then Enter" {
  tab = open_game()
  tab.focus(tag(4))
  for key in ["down", "down", "down", "enter"] { tab.press(key) }
  tab.focus(tag(6))
  for key in ["enter", "g", "enter"] { tab.press(key) }
  expect tags(tab) == ["", "", "", "brine", "", "gloam", "", ""]
  expect tab.name_of(tag(6)) == "Label of bottle 6: Gloam"
}
