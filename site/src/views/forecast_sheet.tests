import random
import test_tabs { BrowserTab, css, wait }
import ../helpers {
  choose, cross, dot, dot_west_pane, dots, finish_night, inlet, label, looks, open_game, outlooks,
  pick, picked, readings, release, true_labels,
}

with test_tabs

fn chosen(tab: BrowserTab) -> List<Text> { tab.texts(css(".looks label:has(:checked) span")) }

// Opens a dish's forecast just to read its looks.
fn forecast(tab: BrowserTab, numeral: Str) -> List<Text> {
  tab.click("Forecast for dish {numeral}")
  listed = looks(tab)
  tab.click("Close")
  listed
}

const looks_of_a_pair: List<Text> = [
  "clear liquid 14,400", "blue liquid 4,320", "fizzing clear liquid 4,320", "red liquid 4,320",
  "yellow liquid 4,320", "clear Pearl 2,880", "clear Quartz 2,880", "clear Star 2,880",
]

test "only a dotted dish has a forecast, with the most ways first and ties in alphabetical order" {
  set_time_limit(2m)
  tab = open_game()
  expect tab.count(css(".forecast")) == 0
  dot(tab, 0, [1])
  expect forecast(tab, "I") == ["clear liquid 40,320"]
  tab.click(inlet(0, 1))
  expect forecast(tab, "I") == ["clear liquid 40,320"]
  tab.press("5")
  tab.click(inlet(0, 1))
  expect forecast(tab, "I") == looks_of_a_pair
  expect tab.count(css(".forecast")) == 1
  tab.click("Wipe the west pane")
  expect tab.count(css(".forecast")) == 0
}

test "a look's readings can be watched but not penciled in, and looking changes nothing" {
  set_time_limit(2m)
  tab = open_game()
  dot(tab, 0, [1, 5])
  saved = tab.stored(:local, "diary")
  tab.click("Forecast for dish I")
  expect chosen(tab) == ["clear liquid"] and tab.has_text(css("dialog"), "This dish is still dry.")
  tab.click(css(".row-link", text: "Gloam"))
  choose(tab, "red liquid")
  expect readings(tab)
    == ["Ash Dusk", "Cinder Dusk", "Cinder Fable", "Dusk Ash", "Dusk Cinder", "Fable Cinder"]
  expect tab.texts(css(".holdings li"))
    == ["No. 1 is Ash, Cinder, Dusk or Fable.", "No. 5 is Ash, Cinder, Dusk or Fable."]
  expect tab.texts(css(".rehearsal span")) == ["Ash", "Dusk"]
  tab.click(css(".row-link", text: "Fable"))
  expect tab.texts(css(".rehearsal span")) == ["Fable", "Cinder"]
  expect tab.texts(css(".story li")) == ["Cinder and Fable turn red."]
  expect tab.texts(css("dialog footer button")) == ["Close"]
  tab.click("Close")
  expect tab.stored(:local, "diary") == saved

  // The two dots are the only steps.
  tab.click("Undo")
  expect dots(tab) == "I: 1"
  tab.click("Undo")
  expect tab.is_disabled("Undo")
}

test "notes narrow a look's readings or rule it out, and leave the counts alone" {
  set_time_limit(2m)
  tab = open_game()
  dot(tab, 0, [1, 5])
  label(tab, 1, "Ash")
  expect outlooks(tab) == ["At worst 14,400 ways left.", "", ""]
  tab.click("Forecast for dish I")
  expect looks(tab) == looks_of_a_pair
  choose(tab, "red liquid")
  expect readings(tab) == ["Ash Dusk"]
  expect tab.has_text(
    css(".summary"),
    "If it landed as red liquid, the book and your notes would allow 1 reading.",
  )
  choose(tab, "blue liquid")
  expect tab.texts(css(".summary"))
    == ["Your notes rule out blue liquid. Without them, it would have 6 readings."]
  expect readings(tab).size == 6
  expect tab.texts(css(".holdings li")) == [
    "No. 1 is Brine, Cinder, Echo, Fable or Hush.",
    "No. 5 is Brine, Cinder, Echo, Fable or Hush.",
  ]
}

test "a forecast can be opened, read and closed by the keyboard" {
  set_time_limit(2m)
  tab = open_game()
  dot(tab, 0, [1, 5])
  tab.press_in("Forecast for dish I", "enter")
  tab.press("down")
  tab.press("down")
  expect chosen(tab) == ["fizzing clear liquid"] and readings(tab)[0] == "Ash Brine"
  tab.press("escape")
  expect tab.count(css("dialog")) == 0 and tab.is_focused(css("#forecast-0"))
}

test "a forecast goes by the dishes that have landed, and closes when another tab releases its pane" {
  set_time_limit(2m)
  (tab, other) = (open_game(), open_game())
  dot(tab, 0, [1, 5])
  release(tab, "west")
  dot(tab, 5, [1, 2])
  expect outlooks(tab) == ["", "At worst 2,040 ways left.", ""]
  tab.click("Forecast for dish VI")
  expect looks(tab) == [
    "clear liquid 2,040", "yellow liquid 600", "red liquid 480", "blue liquid 360",
    "clear Quartz 360", "clear Pearl 240", "fizzing clear liquid 240",
  ]
  other.click("Release the middle pane")
  expect tab.count(css("dialog")) == 0 and tab.count(css(".forecast")) == 0
}

test "an open forecast keeps up with a landing, and keeps its look for as long as that's listed" {
  set_time_limit(2m)
  (clicked, kept) = each(("clear liquid", "clear liquid"), ("red liquid", "blue liquid"))
  tab = open_game()
  dot_west_pane(tab)
  dot(tab, 5, [6, 7])
  tab.click("Release the west pane")
  tab.click("Forecast for dish VI")
  choose(tab, clicked)
  wait(2s)
  expect looks(tab) == looks_of_a_pair
  wait(4s)
  expect looks(tab) == ["blue liquid 1", "clear liquid 1"] and chosen(tab) == [kept]
  expect tab.has_text(css(".summary"), "If it landed as {kept},")
}

test "an open forecast follows another tab's dots, and stays closed once they've been wiped" {
  set_time_limit(2m)
  (tab, other) = (open_game(), open_game())
  dot(tab, 0, [1, 5])
  dot(tab, 1, [2])
  tab.click("Forecast for dish I")
  choose(tab, "red liquid")
  other.click(inlet(0, 0))
  expect looks(tab) == ["clear liquid 40,320"] and chosen(tab) == ["clear liquid"]
  expect tab.texts(css(".readings thead th")) == ["No. 5"]
  other.press("5")
  other.click(each("Wipe the west pane", inlet(0, 1)))
  expect tab.count(css("dialog")) == 0
  dot(other, 0, [1, 5])
  expect tab.count(css("dialog")) == 0 and tab.is_visible("Forecast for dish I")
}

test "an open forecast closes when one way is left" {
  set_time_limit(2m)
  tab = open_game()
  dot_west_pane(tab)
  dot(tab, 5, [6, 7])
  dot(tab, 7, [1, 2])
  release(tab, "west")
  tab.click("Release the middle pane")
  tab.click("Forecast for dish VIII")
  expect looks(tab) == ["yellow liquid 2"]
  wait(6s)
  expect tab.count(css("dialog")) == 0 and tab.count(css(".forecast")) == 0
}

test "an open forecast closes when another tab hands in the labels" {
  set_time_limit(2m)
  (tab, other) = (open_game(), open_game())
  dot(tab, 0, [1, 5])
  tab.click("Forecast for dish I")
  finish_night(other, true_labels)
  expect tab.count(css("dialog")) == 0 and tab.count(css(".forecast")) == 0
}

test "the watched reading stays while it's listed, and so does the one that takes its place" {
  set_time_limit(2m)
  (tab, other) = (open_game(), open_game())
  dot(tab, 0, [1, 5])
  tab.click("Forecast for dish I")
  choose(tab, "red liquid")
  pick(tab, "Dusk Ash")
  cross(other, 1, "Ash")
  expect picked(tab) == "Dusk Ash"
  is_hidden = each(false, true)
  if is_hidden { tab.hide() }
  cross(other, 1, "Dusk")
  if not is_hidden { expect picked(tab) == "Cinder Dusk" }
  other.click("Undo")
  other.click("Undo")
  if is_hidden { tab.show() }
  expect readings(tab).size == 6 and picked(tab) == "Cinder Dusk"
}

test "the watched reading outlasts a change of dots that leaves it listed" {
  set_time_limit(2m)
  (tab, other) = (open_game(), open_game())
  dot(tab, 1, [1, 5])
  tab.click("Forecast for dish II")
  choose(tab, "red liquid")
  pick(tab, "Dusk Ash")
  other.click(inlet(1, 2))
  expect tab.texts(css(".readings tr:has([aria-current])")) == ["Dusk Ash"]
  expect tab.texts(css(".rehearsal span")) == ["Dusk", "Ash", "Dusk"]
}

test "the look that takes the chosen one's place stays through the next landing, clicked or not" {
  set_time_limit(2m)
  tab = open_game()
  tab.click("Slow")
  dot(tab, 0, [1, 5])
  dot(tab, 5, [2, 5])
  dot(tab, 7, [1, 2])
  tab.click("Release the west pane")
  wait(3s)
  tab.click("Release the middle pane")
  tab.click("Forecast for dish VIII")
  choose(tab, "clear Star")
  wait(6s)
  expect looks(tab)[0] == "clear liquid 2,040" and chosen(tab) == ["clear liquid"]
  if each(true, false) { choose(tab, "clear liquid") }
  wait(4s)
  expect looks(tab)[0] == "red liquid 480" and looks(tab).has("clear liquid 240")
  expect chosen(tab) == ["clear liquid"]
}

test "a look that comes back doesn't take the choice from the one that replaced it" {
  set_time_limit(2m)
  (tab, other) = (open_game(), open_game())
  dot(tab, 0, [1, 5])
  tab.click("Forecast for dish I")
  choose(tab, "red liquid")
  other.click(inlet(0, 0))
  expect looks(tab) == ["clear liquid 40,320"]
  other.click("Undo")
  expect looks(tab) == looks_of_a_pair and chosen(tab) == ["clear liquid"]
}

// The west pane has landed, so that the top look isn't always the same. The first ring keeps its
// dot, so that the forecast stays open.
test "however its list changes, a look stays chosen until it goes, and then the top one does" {
  set_time_limit(3m)
  var rng = random.new(each(0..3))
  (tab, other) = (open_game(), open_game())
  dot(tab, 0, [1, 5])
  dot(tab, 1, [2, 5])
  release(tab, "west")
  dot(tab, 3, [1])
  tab.click("Forecast for dish IV")

  var expected = "clear liquid"
  for _ in 0..24 {
    match rng.below(6) {
      0 | 1 => {
        listed = tab.texts(css(".looks span"))
        expected = listed[rng.below(listed.size)]
        choose(tab, expected)
      }
      2 => other.press("ctrl+z")
      else => {
        other.press("{[1, 2, 3, 5][rng.below(4)]}")
        other.click(inlet(3, 1 + rng.below(2)))
      }
    }

    listed = tab.texts(css(".looks span"))
    if not listed.has(expected) { expected = listed[0] }
    expect chosen(tab) == [expected] and tab.has_text(css(".summary"), "landed as {expected},")
  }
}
