import test_tabs { css, open_blank_tab, wait }
import ./helpers {
  dot, dot_west_pane, dots, finish_night, inlet, label, open_game, release, seals, tags,
  true_labels, west_dishes,
}

with test_tabs

test "reloading while the drops run keeps the result and the notes, and doesn't give the pane back" {
  tab = open_game()
  tab.click("Slow")
  label(tab, 2, "Echo")
  dot_west_pane(tab)
  tab.click("Release the west pane")
  wait(1s)
  tab.reload()
  expect tab.texts(css(".dishes b")) == west_dishes
  expect tab.is_disabled(inlet(0, 0)) and tags(tab)[1] == "echo"
  expect tab.attribute("Slow", "aria-pressed") == "true"
}

test "each night has its own book and game, and the last one played is resumed" {
  tab = open_game()
  first_book = tab.texts(css(".book dd"))
  dot(tab, 0, [1, 5])
  tab.click("Release the west pane")
  tab.click("Night 2")
  expect tab.texts(css(".book dd")) != first_book and dots(tab) == ""
  expect tab.has_text(css(".speech"), "Eight bottles, no labels")
  dot(tab, 4, [7])
  tab.back()
  expect tab.texts(css(".dishes b")) == ["red liquid"]
  tab.visit("/")
  expect tab.texts(css("nav b")) == ["Night 2"] and dots(tab) == "V: 7"
}

// A JavaScript number can't hold either of these exactly.
test "a link to a far night gives the bottles that it always has" {
  (number, names) = each(
    ("9007199254740993", "Dusk Cinder Hush Fable Brine Ash Echo Gloam"),
    ("9223372036854775806", "Ash Brine Echo Fable Dusk Cinder Hush Gloam"),
  )
  tab = open_game("/?night={number}")
  finish_night(tab, names.words().list())
  expect tab.is_visible("8 of 8 right: Journeyman")
}

// Players have diaries like this one, so never update it to suit a change.
const first_diary: Str = embed "first_diary.json"

test "a game that the first version saved opens as it was left" {
  tab = open_game()
  tab.store(:local, "diary", first_diary)
  tab.visit("/")
  expect tab.texts(css("nav b")) == ["Night 12"] and not tab.is_visible(lost)
  expect dots(tab) == "I: 1 5, III: 2 3 4 6, IX: 7"
  expect tab.texts(css(".dishes b")) == ["clear liquid", "fizzing clear Pearl"]
  expect tab.is_enabled("Release the east pane") and tags(tab)[7] == "echo"
  expect tab.count(css(".crossed")) == 4 and tab.is_visible("Bottle 6 as Gloam: crossed")
  finish_night(tab, ["Echo", "Gloam", "Dusk", "Ash", "Hush", "Fable", "Cinder", "Brine"])

  // A hint had been taken.
  expect seals(tab) == ["Truth"]
}

test "an address that names no night opens the first" {
  tab = open_game("/?night={each("0", "-3", "owl", "9223372036854775807")}")
  expect tab.texts(css("nav b")) == ["Night 1"]
  expect tab.address() == "/?night=1"
}

test "the last night links to the one before, and to no next one" {
  set_time_limit(2m)
  tab = open_game("/?night=9223372036854775806")
  expect tab.count(css("a")) == 1 and tab.is_visible("Night 9223372036854775805")
  finish_night(tab, true_labels)
  expect tab.count(css("a")) == 1 and tab.is_visible("Night 9223372036854775805")
}

// The tab resumes night 7, which is where a link to no night would lead.
test "every link, by night and at dawn, opens the night that it names" {
  set_time_limit(2m)
  (number, offered) = each(
    (1, "2 2"),
    (2, "1 3 3"),
    (9_007_199_254_740_992, "9007199254740991 9007199254740993 9007199254740993"),
    (Int.max_value() - 2, "9223372036854775804 9223372036854775806 9223372036854775806"),
    (Int.max_value() - 1, "9223372036854775805"),
  )
  tab = open_game("/?night=7")
  dot(tab, 0, [1])
  tab.visit("/?night={number}")
  finish_night(tab, true_labels)
  var opened = List<Text>()
  for link in [css("nav a:first-child"), css("nav a:last-child"), css("main a")] {
    if tab.count(link) == 0 { continue }
    tab.click(link)
    opened.extend(tab.texts(css("nav b")))
    tab.back()
  }

  expect opened == offered.words().list().map(name => "Night {name}")
  expect opened.size == tab.count(css("a"))
}

test "two tabs share a night's panes, and a third on another night disturbs neither" {
  (first, second, third) = (open_game(), open_game(), open_game("/?night=9"))
  first.click(inlet(0, 0))
  second.press("5")
  second.click(inlet(0, 1))
  first.click("Release the west pane")
  third.click(inlet(0, 0))
  wait(1s)
  expect second.texts(css(".dishes b")) == ["red liquid"] and second.is_disabled(inlet(0, 0))
  expect dots(third) == "I: 1"
}

test "the game can be played when storage is damaged or full" {
  tab = open_game()
  tab.store(:local, "diary", `{"games": [[1, {"dots": 7}]]}`)
  tab.reload()
  tab.set_storage_full(each(false, true))
  dot(tab, 0, [1, 5])
  release(tab, "west")
  expect tab.texts(css(".dishes b")) == ["red liquid"] and tab.is_visible(lost)
}

const lost = "Your saved nights couldn't be read, so they start afresh."

test "a damaged save is announced over a fresh night, and its text is kept" {
  tab = open_game()
  expect not tab.is_visible(lost)
  dot(tab, 0, [1, 5])
  tab.click("Release the west pane")
  damaged = (tab.stored(:local, "diary") else panic("a game was played")).replace("true", "trux")
  tab.store(:local, "diary", damaged)
  tab.reload()
  expect tab.is_visible(lost) and dots(tab) == ""
  expect tab.stored(:local, "diary") == damaged
  tab.click("Dismiss")
  dot(tab, 0, [3])
  tab.reload()
  expect dots(tab) == "I: 3" and not tab.is_visible(lost)
  expect tab.stored(:local, "diary.unread") == damaged
}

test "whatever the damage, the nights are never lost without a word that stays until it's dismissed" {
  damaged = each(
    "",
    "null",
    first_diary[..first_diary.size / 2],
    first_diary.replace("[0,4,", "[0,8,"),
    first_diary.replace(`null,"echo"`, `"echo","echo"`),
    first_diary.replace(`"is_over"`, `"release_order":["east"],"is_over"`),
  )
  tab = open_blank_tab()
  tab.store(:local, "diary", damaged)
  tab.visit("/?night=12")
  expect tab.is_visible(lost) and dots(tab) == ""
  dot(tab, 0, [3])
  tab.click("Night 13")
  tab.reload()
  expect tab.is_visible(lost) and tab.stored(:local, "diary.unread") == damaged
  tab.click("Dismiss")
  expect not tab.is_visible(lost)
}

test "a tab that's open when the save is damaged either keeps its nights or says that they're lost" {
  tab = open_game()
  dot(tab, 0, [1])
  tab.store(:local, "diary", "damaged", is_heard: each(true, false))
  is_replaced = each(true, false)
  if is_replaced { dot(open_game(), 3, [2]) }
  dot(tab, 6, [3])
  expect dots(tab) == if is_replaced { "IV: 2, VII: 3" } else { "I: 1, VII: 3" }
  expect tab.is_visible(lost) == is_replaced
}

test "a loss that's been dismissed isn't announced again, but the next one is" {
  tab = open_game()
  for (damaged, kept_under) in [("damaged", "diary.unread"), ("damaged again", "diary.unread.2")] {
    tab.store(:local, "diary", damaged)
    tab.reload()
    tab.click("Dismiss")
    tab.reload()
    expect not tab.is_visible(lost) and tab.stored(:local, kept_under) == damaged
  }
}

test "the sound stays off once it's been turned off" {
  tab = open_game()
  expect tab.attribute("Sound", "aria-pressed") == "true"
  tab.click("Sound")
  tab.reload()
  expect tab.attribute("Sound", "aria-pressed") == "false"
}
