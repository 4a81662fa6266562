import test_tabs { css, open_blank_tab }
import ../helpers { dot, dots, open_game, release }
import ./diary { first_diary }

with test_tabs

pub const lost = "Your saved nights couldn't be read, so they start afresh."

test "a damaged save is announced over a fresh night, and its text is kept" {
  tab = open_game()
  expect not tab.is_visible(lost)
  dot(tab, 0, [1, 5])
  tab.click("Release the west pane")
  damaged = (tab.stored(:local, "diary") else panic("a game was played")).replace("true", "trux")
  tab.store(:local, "diary", damaged)
  tab.reload()
  expect tab.is_visible(lost) and dots(tab) == ""
  expect tab.stored(:local, "diary") == damaged
  tab.click("Dismiss")
  dot(tab, 0, [3])
  tab.reload()
  expect dots(tab) == "I: 3" and not tab.is_visible(lost)
  expect tab.stored(:local, "diary.unread") == damaged
}

test "whatever the damage, the nights are never lost without a word that stays until it's dismissed" {
  damaged = each(
    "",
    "null",
    first_diary[..first_diary.size / 2],
    first_diary.replace("[0,4,", "[0,8,"),
    first_diary.replace(`null,"echo"`, `"echo","echo"`),
    first_diary.replace(`"is_over"`, `"release_order":["east"],"is_over"`),
  )
  tab = open_blank_tab()
  tab.store(:local, "diary", damaged)
  tab.visit("/?night=12")
  expect tab.is_visible(lost) and dots(tab) == ""
  dot(tab, 0, [3])
  tab.click("Night 13")
  tab.reload()
  expect tab.is_visible(lost) and tab.stored(:local, "diary.unread") == damaged
  tab.click("Dismiss")
  expect not tab.is_visible(lost)
}

test "a tab that's open when the save is damaged either keeps its nights or says that they're lost" {
  tab = open_game()
  dot(tab, 0, [1])
  tab.store(:local, "diary", "damaged", is_heard: each(true, false))
  is_replaced = each(true, false)
  if is_replaced { dot(open_game(), 3, [2]) }
  dot(tab, 6, [3])
  expect dots(tab) == if is_replaced { "IV: 2, VII: 3" } else { "I: 1, VII: 3" }
  expect tab.is_visible(lost) == is_replaced
}

test "a loss that's been dismissed isn't announced again, but the next one is" {
  tab = open_game()
  for (damaged, kept_under) in [("damaged", "diary.unread"), ("damaged again", "diary.unread.2")] {
    tab.store(:local, "diary", damaged)
    tab.reload()
    tab.click("Dismiss")
    tab.reload()
    expect not tab.is_visible(lost) and tab.stored(:local, kept_under) == damaged
  }
}

test "a loss that another tab has dismissed unheard isn't announced again by this one's first move" {
  (tab, other) = (open_game(), open_game(browser: "other"))
  for damaged in [tab, other] {
    damaged.store(:local, "diary", "damaged")
    damaged.reload()
  }

  other.click("Dismiss")
  tab.store(:local, "diary", other.stored(:local, "diary"), is_heard: false)
  expect tab.is_visible(lost)
  dot(tab, 0, [1])
  expect not tab.is_visible(lost)
}

test "the game can be played when storage is damaged or full" {
  tab = open_game()
  tab.store(:local, "diary", `{"games": [[1, {"dots": 7}]]}`)
  tab.reload()
  tab.set_storage_full(each(false, true))
  dot(tab, 0, [1, 5])
  release(tab, "west")
  expect tab.texts(css(".dishes b")) == ["red liquid"] and tab.is_visible(lost)
}
