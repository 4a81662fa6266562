import test_tabs { css, wait }
import ../helpers {
  dot, dot_west_pane, dots, finish_night, inlet, label, open_game, seals, tags, west_dishes,
}
import ./loss { lost }

with test_tabs

test "reloading while the drops run keeps the result and the notes, and doesn't give the pane back" {
  tab = open_game()
  tab.click("Slow")
  label(tab, 2, "Echo")
  dot_west_pane(tab)
  tab.click("Release the west pane")
  wait(1s)
  tab.reload()
  expect tab.texts(css(".dishes b")) == west_dishes
  expect tab.is_disabled(inlet(0, 0)) and tags(tab)[1] == "echo"
  expect tab.attribute("Slow", "aria-pressed") == "true"
}

test "each night has its own book and game, and the last one played is resumed" {
  tab = open_game()
  first_book = tab.texts(css(".book dd"))
  dot(tab, 0, [1, 5])
  tab.click("Release the west pane")
  tab.click("Night 2")
  expect tab.texts(css(".book dd")) != first_book and dots(tab) == ""
  expect tab.has_text(css(".speech"), "Eight bottles, no labels")
  dot(tab, 4, [7])
  tab.back()
  expect tab.texts(css(".dishes b")) == ["red liquid"]
  tab.visit("/")
  expect tab.texts(css("nav b")) == ["Night 2"] and dots(tab) == "V: 7"
}

// Players have diaries like this one, so never update it to suit a change.
pub const first_diary: Str = embed "first_diary.json"

test "a game that the first version saved opens as it was left" {
  tab = open_game()
  tab.store(:local, "diary", first_diary)
  tab.visit("/")
  expect tab.texts(css("nav b")) == ["Night 12"] and not tab.is_visible(lost)
  expect dots(tab) == "I: 1 5, III: 2 3 4 6, IX: 7"
  expect tab.texts(css(".dishes b")) == ["clear liquid", "fizzing clear Pearl"]
  expect tab.is_enabled("Release the east pane") and tags(tab)[7] == "echo"
  expect tab.count(css(".crossed")) == 4 and tab.is_visible("Bottle 6 as Gloam: crossed")
  finish_night(tab, ["Echo", "Gloam", "Dusk", "Ash", "Hush", "Fable", "Cinder", "Brine"])

  // A hint had been taken.
  expect seals(tab) == ["Truth"]
}

test "two tabs share a night's panes, and a third on another night disturbs neither" {
  (first, second, third) = (open_game(), open_game(), open_game("/?night=9"))
  first.click(inlet(0, 0))
  second.press("5")
  second.click(inlet(0, 1))
  first.click("Release the west pane")
  third.click(inlet(0, 0))
  wait(1s)
  expect second.texts(css(".dishes b")) == ["red liquid"] and second.is_disabled(inlet(0, 0))
  expect dots(third) == "I: 1"
}
