// Moves that were made while the storage was full.
import test_tabs { BrowserTab, css }
import ./steps { dot, open_game }

with test_tabs

const warning = "Your changes couldn't be saved on this device."

// The bottles that are dotted above dishes I, II and III.
fn west_dots(tab: BrowserTab) -> List<Text> {
  [0, 1, 2].map(dish => tab.texts(css(".dotted[id^='inlet-{dish}']")).join(" "))
}

fn dot_unsaved(tab: BrowserTab, dish: Int, numbers: [Int]) {
  tab.set_storage_full(true)
  dot(tab, dish, numbers)
  expect tab.is_visible(warning)
  tab.set_storage_full(false)
}

test "once there's room, a move saves those before it, and keeps another tab's night" {
  set_time_limit(2m)
  tab = open_game("/?night=2")
  dot_unsaved(tab, 0, [1, 5])
  other = open_game("/?night=1")
  dot(other, 0, [3])
  dot(tab, 1, [2])
  expect not tab.is_visible(warning)
  tab.reload()
  other.reload()
  expect west_dots(tab) == ["1 5", "2", ""] and west_dots(other) == ["3", "", ""]
}

test "if both tabs changed a night, the saved game stands, and play goes on from there" {
  set_time_limit(2m)
  tab = open_game("/?night=2")
  dot_unsaved(tab, 0, [1, 5])
  other = open_game("/?night=2")
  dot(other, 0, [3])
  dot(tab, 1, [2])
  expect not tab.is_visible(warning)
  for shown in [tab, other] {
    expect west_dots(shown) == ["3", "2", ""]
    shown.reload()
    expect west_dots(shown) == ["3", "2", ""]
  }
}

test "a setting that couldn't be saved goes with the next change, and keeps another tab's" {
  set_time_limit(2m)
  (tab, other) = (open_game(), open_game())
  tab.set_storage_full(true)
  tab.click("Sound")
  expect tab.is_visible(warning)
  tab.set_storage_full(false)
  other.click("Slow")
  is_by_move = each(false, true)
  if is_by_move { dot(tab, 0, [1]) } else { tab.click("Fast") }
  expect not tab.is_visible(warning)
  tab.reload()
  expect tab.attribute("Sound", "aria-pressed") == "false"
  expect tab.attribute(if is_by_move { "Slow" } else { "Fast" }, "aria-pressed") == "true"
}
