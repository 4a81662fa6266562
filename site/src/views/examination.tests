import random
import test_tabs { css, role }
import ../helpers {
  choose, cross, dot, dot_west_pane, label, open_game, pick, picked, readings, release, tags,
}

with test_tabs

test "a red pair has six readings, and one can be penciled in" {
  tab = open_game()
  dot(tab, 0, [1, 5])
  release(tab, "west")
  expect tab.texts(css("#dish-0 small")) == ["6 readings"]
  tab.click(css("#dish-0"))
  expect tab.texts(css(".readings thead th")) == ["No. 1", "No. 5"]
  expect readings(tab)
    == ["Ash Dusk", "Cinder Dusk", "Cinder Fable", "Dusk Ash", "Dusk Cinder", "Fable Cinder"]
  tab.click(css(".row-link", text: "Fable"))
  expect tab.texts(css(".rehearsal span")) == ["Fable", "Cinder"]
  expect tab.texts(css(".story li")) == ["Cinder and Fable turn red."]
  tab.click("Pencil in this reading")
  expect not tab.is_visible(role(:dialog))
  expect tags(tab) == ["fable", "", "", "", "cinder", "", "", ""]
  expect tab.texts(css("#dish-0 small")) == ["labels fit"]
}

test "notes narrow a dish's readings, and it says when they leave none" {
  tab = open_game()
  dot(tab, 0, [1, 5])
  release(tab, "west")
  label(tab, 8, "Cinder")
  expect tab.texts(css("#dish-0 small")) == ["2 readings"]
  label(tab, 1, "Hush")
  expect tab.texts(css("#dish-0 small")) == ["notes clash"]
  tab.click(css("#dish-0"))
  expect tab.has_text(css(".summary"), "one of them is wrong. Without them, it has 6 readings.")
  tab.press("escape")
  expect tags(tab) == ["hush", "", "", "", "", "", "", "cinder"]
}

test "a long cascade is told in the order that its drops meet" {
  tab = open_game()
  dot_west_pane(tab)
  release(tab, "west")
  label(tab, 3, "Gloam")
  label(tab, 6, "Brine")
  label(tab, 1, "Ash")
  tab.click(css("#dish-2"))
  expect tab.is_visible("Dish III: fizzing red Pearl")
  expect tab.texts(css(".story li"))
    == ["Gloam and Brine make Pearl.", "Pearl and Ash fizz.", "Pearl and Hush turn red."]
}

test "a bottle that's dotted twice has one column, and two drops in the rehearsal" {
  tab = open_game()
  dot(tab, 2, [3, 6, 3, 8])
  release(tab, "west")
  expect tab.texts(css("#dish-2 b, #dish-2 small")) == ["clear Star", "14 readings"]
  tab.click(css("#dish-2"))
  expect tab.texts(css(".readings thead th")) == ["No. 3", "No. 6", "No. 8"]
  expect tab.texts(css(".readings tr:has([aria-current])")) == ["Brine Cinder Gloam"]
  expect tab.texts(css(".rehearsal span")) == ["Brine", "Cinder", "Brine", "Gloam"]
  expect tab.texts(css(".story li")) == [
    "Gloam and Brine make Pearl.",
    "Pearl and Cinder make Quartz.",
    "Quartz and Brine make Star.",
  ]
}

test "a dish that's examined again starts at its first reading" {
  tab = open_game()
  dot(tab, 0, [1, 5])
  release(tab, "west")
  tab.click(css("#dish-0"))
  pick(tab, "Fable Cinder")
  expect picked(tab) == "Fable Cinder"
  tab.click("Close")
  tab.click(css("#dish-0"))
  expect picked(tab) == "Ash Dusk"
}

test "a dish where nothing happened is a clue too" {
  tab = open_game()
  dot(tab, 0, [1, 4])
  release(tab, "west")

  // Ten of the 28 pairs don't react, and each could be either way round.
  expect tab.texts(css("#dish-0 b, #dish-0 small")) == ["clear liquid", "20 readings"]
  tab.click(css("#dish-0"))
  expect tab.texts(css(".story li")) == ["Cinder and Ash don’t react."]
}

test "the readings are summed up for each bottle, whichever list is shown" {
  set_time_limit(2m)
  (tab, other) = (open_game(), open_game())
  dot(tab, 0, [1, 5])
  release(tab, "west")
  tab.click(css("#dish-0"))
  unnarrowed: List<Text> = [
    "No. 1 is Ash, Cinder, Dusk or Fable.",
    "No. 5 is Ash, Cinder, Dusk or Fable.",
  ]
  expect tab.texts(css(".holdings li")) == unnarrowed
  label(other, 1, "Cinder")
  expect tab.texts(css(".holdings li")) == ["No. 1 is Cinder.", "No. 5 is Dusk or Fable."]
  label(other, 1, "Hush")
  expect tab.texts(css(".holdings li")) == unnarrowed
}

test "the picked reading outlasts another tab's cross, and is the one that's penciled in" {
  set_time_limit(2m)
  (tab, other) = (open_game(), open_game())
  dot(tab, 0, [1, 5])
  release(tab, "west")
  tab.click(css("#dish-0"))
  pick(tab, "Cinder Dusk")
  cross(other, 1, "Ash")
  expect readings(tab).size == 5 and picked(tab) == "Cinder Dusk"
  tab.click("Pencil in this reading")
  expect tags(tab) == ["cinder", "", "", "", "dusk", "", "", ""]
}

// The squares that are drawn are those of the red pair's readings, so the list shrinks and grows,
// and is sometimes ruled out altogether. It opens in alphabetical order.
test "however its list changes, a reading stays picked until it goes, and then the first one does" {
  set_time_limit(3m)
  var rng = random.new(each(0..2))
  is_forecast = each(false, true)
  (tab, other) = (open_game(), open_game())
  dot(tab, 0, [1, 5])
  if is_forecast {
    tab.click("Forecast for dish I")
    choose(tab, "red liquid")
  } else {
    release(tab, "west")
    tab.click(css("#dish-0"))
  }

  var expected = "Ash Dusk"
  for _ in 0..24 {
    match rng.below(8) {
      0 | 1 => {
        expected = readings(tab)[rng.below(readings(tab).size)]
        pick(tab, expected)
      }
      2 => tab.click(css(".readings th button", showing: "No. 5"))
      3 | 4 => other.press("ctrl+z")
      else => cross(other, [1, 5][rng.below(2)], ["Ash", "Cinder", "Dusk", "Fable"][rng.below(4)])
    }

    listed = readings(tab).sorted()
    if not listed.has(expected) { expected = listed[0] }
    expect picked(tab) == expected
  }

  if is_forecast { return }
  tab.click("Pencil in this reading")
  expect "{tags(tab)[0]} {tags(tab)[4]}" == expected.lower_ascii()
}

test "the focus stays on its reading when the list changes, so Enter picks no other" {
  set_time_limit(2m)
  (tab, other) = (open_game(), open_game())
  dot(tab, 0, [1, 5])
  release(tab, "west")
  tab.click(css("#dish-0"))
  pick(tab, "Cinder Dusk")
  cross(other, 1, "Ash")
  tab.press("enter")
  expect picked(tab) == "Cinder Dusk"
}
