// Moves that were made while the storage was full.
import random
import test_tabs { BrowserTab }
import ../helpers { dot, dots, open_game }
import ../rules/panes { numeral }

with test_tabs

const warning = "Your changes couldn't be saved on this device."

fn dot_unsaved(tab: BrowserTab, dish: Int, numbers: [Int]) {
  tab.set_storage_full(true)
  dot(tab, dish, numbers)
  expect tab.is_visible(warning)
  tab.set_storage_full(false)
}

test "once there's room, a move saves those before it, and keeps another tab's night" {
  set_time_limit(2m)
  tab = open_game("/?night=2")
  dot_unsaved(tab, 0, [1, 5])
  other = open_game("/?night=1")
  dot(other, 0, [3])
  dot(tab, 1, [2])
  expect not tab.is_visible(warning)
  tab.reload()
  other.reload()
  expect dots(tab) == "I: 1 5, II: 2" and dots(other) == "I: 3"
}

test "if both tabs changed a night, the saved game stands, and play goes on from there" {
  set_time_limit(2m)
  tab = open_game("/?night=2")
  dot_unsaved(tab, 0, [1, 5])
  other = open_game("/?night=2")
  dot(other, 0, [3])
  dot(tab, 1, [2])
  expect not tab.is_visible(warning)
  for shown in [tab, other] {
    expect dots(shown) == "I: 3, II: 2"
    shown.reload()
    expect dots(shown) == "I: 3, II: 2"
  }
}

test "a setting that couldn't be saved goes with the next change, and keeps another tab's" {
  set_time_limit(2m)
  (tab, other) = (open_game(), open_game())
  tab.set_storage_full(true)
  tab.click("Sound")
  expect tab.is_visible(warning)
  tab.set_storage_full(false)
  other.click("Slow")
  is_by_move = each(false, true)
  if is_by_move { dot(tab, 0, [1]) } else { tab.click("Fast") }
  expect not tab.is_visible(warning)
  tab.reload()
  expect tab.attribute("Sound", "aria-pressed") == "false"
  expect tab.attribute(if is_by_move { "Slow" } else { "Fast" }, "aria-pressed") == "true"
}

test "an unsaved speed gives way to another tab's, and the unsaved sound goes with the next move" {
  set_time_limit(2m)
  (tab, other) = (open_game(), open_game())
  tab.set_storage_full(true)
  tab.click("Fast")
  tab.click("Sound")
  expect tab.is_visible(warning)
  tab.set_storage_full(false)
  other.click("Slow")
  expect is_slow_and_silent(tab) and tab.is_visible(warning)
  dot(tab, 0, [1])
  expect not tab.is_visible(warning) and is_slow_and_silent(tab) and is_slow_and_silent(other)
  tab.reload()
  expect is_slow_and_silent(tab)
}

fn is_slow_and_silent(tab: BrowserTab) -> Bool {
  tab.attribute("Slow", "aria-pressed") == "true"
    and tab.attribute("Sound", "aria-pressed") == "false"
}

test "changing a setting saves the moves too" {
  tab = open_game()
  dot_unsaved(tab, 0, [1, 5])
  tab.click(each("Slow", "Sound"))
  expect not tab.is_visible(warning)
  tab.reload()
  expect dots(tab) == "I: 1 5"
}

// The other tab has a browser of its own, so that the test can choose whether its save is heard.
test "Undo keeps its steps through another night's save, and never goes back past a dropped move" {
  set_time_limit(2m)
  night = each(1, 2)
  (tab, other) = (open_game(), open_game("/?night={night}", browser: "other"))
  dot_unsaved(tab, 0, [1, 5])
  dot(other, 0, [3])
  tab.store(:local, "diary", other.stored(:local, "diary"), is_heard: each(true, false))
  dot(tab, 1, [2])
  tab.press("ctrl+z")
  tab.press("ctrl+z")
  expect tab.is_disabled("Undo") == (night == 1) and not tab.is_visible(warning)
  tab.reload()
  expect dots(tab) == if night == 1 { "I: 3" } else { "I: 1" }
  tab.visit("/?night={night}")
  expect dots(tab) == "I: 3"
}

test "Undo forgets its unsaved steps once they're dropped, even if another tab makes the same ones" {
  (tab, other) = (open_game(), open_game())
  dot_unsaved(tab, 0, [1])
  expect tab.is_enabled("Undo")
  dot(other, 0, [3])
  dot(other, 0, [1])
  expect dots(tab) == "I: 1" and tab.is_disabled("Undo")
}

test "unsaved moves outlast a save that's cleared or damaged, even if another tab starts afresh" {
  set_time_limit(2m)
  (left, is_replaced) = (each(none, some("damaged")), each(false, true))
  tab = open_game()
  dot(tab, 2, [4])
  dot_unsaved(tab, 0, [1, 5])
  tab.store(:local, "diary", left)
  if is_replaced { dot(open_game("/?night=2"), 0, [3]) }
  dot(tab, 1, [2])
  expect not tab.is_visible(warning) and tab.stored(:local, "diary.unread") == left
  expect tab.is_visible("Dismiss") == (is_replaced and left is not none)
  tab.reload()
  expect dots(tab) == "I: 1 5, II: 2, III: 4"
  tab.click("Night 2")
  expect dots(tab) == if is_replaced { "I: 3" } else { "" }
}

type Turn =
  | dot(tab: Int, dish: Int, number: Int, has_room: Bool)
  | change_night(tab: Int)
  | reload(tab: Int)

// The dot on the first ring above each of the west pane's dishes, or "" for none.
type Rings = List<Text>

fn as_dots(rings: Rings) -> Text {
  [0, 1, 2]
    .filter(dish => rings[dish] != "")
    .map(dish => "{numeral(dish)}: {rings[dish]}")
    .join(", ")
}

// What one tab should show: its night, and the nights that it has changed and couldn't save.
data ModelTab { night: Int = 0, unsaved: [Rings?; 2] = [none; 2], is_warned: Bool = false }

fn expect_to_follow_model(turns: [Turn]) {
  tabs = [open_game("/?night=1"), open_game("/?night=1"), open_game("/?night=1")]
  var models = List.filled(3, ModelTab {})
  var saved: List<Rings> = [["", "", ""], ["", "", ""]]
  var last_played: Int? = none
  for turn in turns {
    match turn {
      :dot(i, dish, number, has_room) => {
        tabs[i].set_storage_full(not has_room)
        dot(tabs[i], dish, [number])
        tabs[i].set_storage_full(false)

        var rings = models[i].unsaved[models[i].night] else saved[models[i].night]
        rings[dish] = if rings[dish] == "{number}" { "" } else { "{number}" }
        models[i].unsaved[models[i].night] = if rings == saved[models[i].night] {
          none
        } else {
          rings
        }

        // A tab that's back to just what's saved needs no room.
        is_saved = models[i].unsaved == [none, none] and last_played == models[i].night
        models[i].is_warned = not has_room and not is_saved
        if has_room {
          last_played = models[i].night
          for night in 0..2 {
            saved[night] = copy (models[i].unsaved[night] else continue)
            for edit model in models { model.unsaved[night] = none }
          }
        }
      }
      :change_night(i) => {
        models[i].night = 1 - models[i].night
        tabs[i].click("Night {models[i].night + 1}")
      }
      :reload(i) => {
        tabs[i].reload()
        models[i] = ModelTab { night: models[i].night }
      }
    }

    for i, model in models {
      expect dots(tabs[i]) == as_dots(model.unsaved[model.night] else saved[model.night])
      expect tabs[i].is_visible(warning) == model.is_warned
    }
  }

  for night, rings in saved {
    tabs[0].visit("/?night={night + 1}")
    expect dots(tabs[0]) == as_dots(rings)
  }
}

test "however three tabs take turns, each saves when it can, and none erases what another saved" {
  set_time_limit(3m)
  var rng = random.new(each(0..4))
  expect_to_follow_model(List.filled_by(30, _ => {
    (tab, kind) = (rng.below(3), rng.below(12))
    if kind == 0 { return Turn.reload(tab) }
    if kind <= 3 { return Turn.change_night(tab) }
    Turn.dot(tab, rng.below(3), rng.below(2) + 1, kind <= 7)
  }))
}
