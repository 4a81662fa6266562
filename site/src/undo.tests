// What Undo takes back, of the dots and of the notes. Where its button shows is tested in
// views/undo_button.tests.
import random { Rng }
import test_tabs { BrowserTab, css, wait }
import ./helpers {
  cross, dot, dot_west_pane, dots, finish_night, full_west_pane, inlet, label, label_all, looks,
  marks, open_game, outlooks, release, seals, square, tag, tags, true_labels, west_dishes,
}
import ./rules/panes { numeral }

with test_tabs

test "Undo takes back one dot at a time, with its outlook, and leaves the bottle that's held" {
  tab = open_game()
  tab.click("Bottle 3")
  expect tab.is_disabled("Undo")
  dot(tab, 0, [1, 5])
  expect outlooks(tab) == ["At worst 14,400 ways left.", "", ""]
  tab.click("Undo")
  expect dots(tab) == "I: 1" and outlooks(tab) == ["Would tell you nothing.", "", ""]
  tab.click("Undo")
  expect dots(tab) == "" and outlooks(tab) == ["", "", ""] and tab.count(css(".forecast")) == 0
  expect tab.is_disabled("Undo") and tab.attribute("Bottle 5", "aria-pressed") == "true"
}

test "replacing a dot and rubbing it off are steps, but a drag that changes nothing isn't" {
  tab = open_game()
  dot(tab, 0, [1, 5])
  tab.press("2")
  tab.click(inlet(0, 1))
  expect dots(tab) == "I: 1 2"
  tab.click("Undo")
  expect dots(tab) == "I: 1 5"
  tab.press("5")
  tab.click(inlet(0, 1))
  expect dots(tab) == "I: 1"
  tab.click("Undo")
  expect dots(tab) == "I: 1 5"
  tab.drag("Bottle 5", inlet(0, 1))
  tab.click("Undo")
  expect dots(tab) == "I: 1"
}

test "a dot by the keyboard or a drag is one step" {
  tab = open_game()
  tab.press_in(inlet(0, 0), "enter")
  tab.drag("Bottle 7", inlet(0, 0))
  tab.press_in(inlet(0, 0), "space")
  expect dots(tab) == ""
  for left in ["I: 7", "I: 1", ""] {
    tab.press("meta+z")
    expect dots(tab) == left
  }

  expect tab.is_disabled("Undo")
}

test "one Undo brings back a wiped pane, and a reload keeps its dots but forgets the steps" {
  set_time_limit(2m)
  tab = open_game()
  dot_west_pane(tab)
  dot(tab, 5, [6, 7])
  tab.click("Wipe the west pane")
  expect dots(tab) == "VI: 6 7"
  if each(true, false) { tab.click("Undo") } else { tab.press("ctrl+z") }
  expect dots(tab) == "{full_west_pane}, VI: 6 7" and outlooks(tab)[0] == "At worst 142 ways left."
  tab.reload()
  expect dots(tab) == "{full_west_pane}, VI: 6 7" and tab.is_disabled("Undo")
}

test "Undo brings back peeled labels, and a reload keeps them but forgets the steps" {
  set_time_limit(2m)
  tab = open_game()
  expect tab.is_disabled("Undo")
  label_all(tab, true_labels)
  cross(tab, 1, "Brine")
  tab.click("Peel labels")
  expect marks(tab) == ["1 as Brine: crossed"]

  all_eight = true_labels.map(name => name.lower_ascii())
  tab.click("Undo")
  expect tags(tab) == all_eight and tab.is_visible("Bottle 1 as Brine: crossed")
  tab.click("Undo")
  expect tags(tab) == all_eight and tab.count(css(".crossed")) == 0
  tab.reload()
  expect tags(tab) == all_eight and tab.is_disabled("Undo")
}

test "one Undo takes back a whole reading, and leaves its pane spent" {
  set_time_limit(2m)
  tab = open_game()
  dot(tab, 0, [1, 5])
  release(tab, "west")
  label_all(tab, ["Brine", "Ash"])
  tab.click(css("#dish-0"))
  expect tab.texts(css(".rehearsal span")) == ["Ash", "Dusk"]
  tab.click("Pencil in this reading")
  expect marks(tab) == ["1 as Ash: labeled", "5 as Dusk: labeled"]
  tab.click("Undo")
  expect marks(tab) == ["1 as Brine: labeled", "2 as Ash: labeled"]
  expect tab.texts(css(".dishes b")) == ["red liquid"] and tab.is_disabled(inlet(0, 0))
}

test "Undo takes back a hint's marks, but not its price or a night that's been handed in" {
  set_time_limit(2m)
  tab = open_game()
  dot(tab, 0, [1, 5])
  release(tab, "west")
  cross(tab, 1, "Ash")
  cross(tab, 1, "Brine")
  tab.click("Ask for a hint")
  expect marks(tab) == ["Brine", "Echo", "Gloam", "Hush"].map(name => "1 as {name}: crossed")
  tab.click("Undo")
  expect marks(tab) == ["1 as Ash: crossed", "1 as Brine: crossed"]
  expect not tab.has_text(css(".speech"), "I’ve marked it")

  finish_night(tab, true_labels)
  expect seals(tab) == ["Truth"] and tab.is_disabled("Undo")
  handed_in = tab.stored(:local, "diary")
  tab.press("ctrl+z")
  expect tab.stored(:local, "diary") == handed_in
}

test "steps on the dots and on the notes are taken back in one order" {
  tab = open_game()
  dot(tab, 0, [1])
  label(tab, 1, "Ash")
  dot(tab, 5, [6])
  cross(tab, 2, "Brine")
  expect dots(tab) == "I: 1, VI: 6" and marks(tab) == ["1 as Ash: labeled", "2 as Brine: crossed"]
  tab.press("ctrl+z")
  expect dots(tab) == "I: 1, VI: 6" and marks(tab) == ["1 as Ash: labeled"]
  tab.press("ctrl+z")
  expect dots(tab) == "I: 1" and marks(tab) == ["1 as Ash: labeled"]
  tab.press("ctrl+z")
  expect dots(tab) == "I: 1" and marks(tab) == []
  tab.press("ctrl+z")
  expect dots(tab) == "" and marks(tab) == []
}

test "Undo works when storage is full" {
  tab = open_game()
  label(tab, 1, "Ash")
  tab.set_storage_full(true)
  label(tab, 2, "Brine")
  tab.press("ctrl+z")
  expect marks(tab) == ["1 as Ash: labeled"] and tab.is_enabled("Undo")
}

test "a released pane leaves nothing to undo, while its drops run or after" {
  set_time_limit(2m)
  tab = open_game()
  dot_west_pane(tab)
  tab.click("Release the west pane")
  expect tab.is_disabled("Undo")
  tab.press("ctrl+z")
  wait(6s)
  tab.press("ctrl+z")
  expect dots(tab) == full_west_pane and tab.texts(css(".dishes b")) == west_dishes
  expect tab.is_disabled("Undo")
}

test "Undo passes over a released pane's steps to the others, whichever tab released it" {
  set_time_limit(2m)
  (tab, other) = (open_game(), open_game())
  dot(tab, 0, [3])
  label(tab, 1, "Ash")
  tab.click("Wipe the west pane")
  dot(tab, 5, [6])
  dot(tab, 0, [1, 5])
  release(if each(true, false) { tab } else { other }, "west")
  tab.click("Undo")
  expect dots(tab) == "I: 1 5" and marks(tab) == ["1 as Ash: labeled"]
  tab.click("Undo")
  expect dots(tab) == "I: 1 5" and marks(tab) == [] and tab.is_disabled("Undo")
  expect tab.texts(css(".dishes b")) == ["red liquid"]
}

test "Undo leaves the dots of a pane that another tab has released unheard" {
  (tab, other) = (open_game(), open_game(browser: "other"))
  dot(tab, 5, [6])
  dot(tab, 0, [1, 5])
  other.store(:local, "diary", tab.stored(:local, "diary"))
  other.click("Release the west pane")
  tab.store(:local, "diary", other.stored(:local, "diary"), is_heard: false)
  tab.click("Undo")
  expect dots(tab) == "I: 1 5" and tab.is_disabled(inlet(0, 0)) and tab.is_disabled("Undo")
}

test "Ctrl+Z and Cmd+Z undo, even once the button that had the focus is disabled or gone" {
  tab = open_game()
  label_all(tab, ["Ash", "Brine"])
  tab.click("Peel labels")
  tab.press("ctrl+shift+z")
  tab.press("z")
  expect marks(tab) == []
  tab.press("ctrl+z")
  expect marks(tab) == ["1 as Ash: labeled", "2 as Brine: labeled"]
  tab.press("meta+z")
  expect marks(tab) == ["1 as Ash: labeled"]

  dot(tab, 5, [6])
  dot(tab, 0, [1])
  tab.focus("Forecast for dish I")
  tab.press("ctrl+z")
  tab.press("ctrl+z")
  expect dots(tab) == ""
}

test "Ctrl+Z waits for a dialog or a menu to close, and a forecast then follows the dots" {
  set_time_limit(2m)
  tab = open_game()
  dot(tab, 0, [1, 5])
  release(tab, "west")
  label_all(tab, true_labels)
  dot(tab, 5, [6, 7])
  saved = tab.stored(:local, "diary")
  for opener in [
    "How to play",
    css("#dish-0"),
    "Hand in labels (8 of 8)",
    tag(3),
    "Forecast for dish VI",
  ] {
    tab.click(opener)
    tab.press("ctrl+z")
    tab.press("meta+z")
    expect tab.stored(:local, "diary") == saved and dots(tab) == "I: 1 5, VI: 6 7"
    tab.press("escape")
  }

  tab.press("ctrl+z")
  expect dots(tab) == "I: 1 5, VI: 6"
  tab.click("Forecast for dish VI")
  expect looks(tab) == ["clear liquid 4,320"]
  tab.click("Close")
  tab.press("ctrl+z")
  tab.press("ctrl+z")
  expect tab.is_visible("Hand in labels (7 of 8)")
}

// The next tests are each run with steps on the dots, and with steps on the notes.
type Surface = rings | notes

// Each bottle has a ring and a label of its own, so no step overwrites another's.
fn step_with(tab: BrowserTab, surface: Surface, number: Int) {
  match surface {
    :rings => dot(tab, number - 1, [number])
    :notes => label(tab, number, true_labels[number - 1])
  }
}

fn expect_steps_with(tab: BrowserTab, surface: Surface, numbers: [Int]) {
  dotted = numbers.map(number => "{numeral(number - 1)}: {number}").join(", ")
  labeled = numbers.map(number => "{number} as {true_labels[number - 1]}: labeled")
  match surface {
    :rings => expect dots(tab) == dotted and marks(tab) == []
    :notes => expect dots(tab) == "" and marks(tab) == labeled
  }
}

test "another tab's step forgets this one's, even once that tab's Undo has taken it from both" {
  set_time_limit(2m)
  (surface, is_hidden) = (each(Surface.all), each(false, true))
  (tab, other) = (open_game(), open_game())
  for number in [1, 2] { step_with(tab, surface, number) }

  if is_hidden { tab.hide() }
  step_with(other, surface, 6)
  if not is_hidden {
    expect_steps_with(tab, surface, [1, 2, 6])
    expect tab.is_disabled("Undo")
  }

  other.click("Undo")
  if is_hidden { tab.show() }
  for shown in [tab, other] {
    expect_steps_with(shown, surface, [1, 2])
    expect shown.is_disabled("Undo")
  }
}

test "the steps outlast another tab's on another night, but not leaving for a night that's alike" {
  surface = each(Surface.all)
  (tab, other) = (open_game(), open_game("/?night=2"))
  step_with(tab, surface, 1)
  step_with(other, surface, 2)
  expect tab.is_enabled("Undo")
  other.click("Undo")
  step_with(other, surface, 1)
  expect tab.is_enabled("Undo")
  tab.click("Night 2")
  expect_steps_with(tab, surface, [1])
  expect tab.is_disabled("Undo")
  tab.back()
  expect_steps_with(tab, surface, [1])
  expect tab.is_disabled("Undo")
}

test "Undo doesn't erase another tab's step that this one hasn't heard of" {
  (surface, steps_again) = (each(Surface.all), each(false, true))
  elsewhere: List<Int> = each([1, 2], [2])
  (tab, other) = (open_game(), open_game(browser: "other"))
  step_with(tab, surface, 1)
  for number in elsewhere { step_with(other, surface, number) }

  tab.store(:local, "diary", other.stored(:local, "diary"), is_heard: false)
  if steps_again { step_with(tab, surface, 6) }
  tab.click("Undo")
  expect_steps_with(tab, surface, elsewhere)
  expect tab.is_disabled("Undo")
}

type Action =
  | square(number: Int, name: Int, is_cross: Bool)
  | tag(number: Int, name: Int)
  | peel
  | reading
  | hint
  | groove
  | undo
  | tag_elsewhere(number: Int, name: Int)
  | groove_elsewhere

// With so few bottles and names, the actions often overwrite each other's marks, or change nothing.
fn draw_action(edit rng: Rng) -> Action {
  (number, name) = (rng.below(3) + 1, rng.below(3))
  choices: List<Action> = [
    :square(number, name, false),
    :square(number, name, true),
    :tag(number, name),
    :peel,
    :reading,
    :hint,
    :groove,
    :undo,
    :tag_elsewhere(number, name),
    :groove_elsewhere,
  ]

  choices[rng.below(choices.size)]
}

fn take_action(tab: BrowserTab, other: BrowserTab, action: Action) {
  match action {
    :square(number, name, is_cross) => {
      tab.click(if is_cross { "Cross out" } else { "Label" })
      tab.click(square(number, true_labels[name]))
    }
    :tag(number, name) => label(tab, number, true_labels[name])
    :peel => if tab.is_enabled("Peel labels") { tab.click("Peel labels") }
    :reading => {
      tab.click(css("#dish-0"))
      tab.click("Pencil in this reading")
    }
    :hint => tab.click("Ask for a hint")
    :groove => tab.click(inlet(3, 0))
    :undo => tab.press("ctrl+z")
    :tag_elsewhere(number, name) => label(other, number, true_labels[name])
    :groove_elsewhere => other.click(inlet(3, 1))
  }
}

fn marks_and_dots(tab: BrowserTab) -> (List<Text>, Text) { (marks(tab), dots(tab)) }

// The model is a list of what the grid and the rings showed before each action that changed them.
fn expect_undo_to_retrace(actions: [Action]) {
  (tab, other) = (open_game(), open_game())
  dot(tab, 0, [1, 2])
  tab.click("Release the west pane")
  tab.reload()

  var earlier = List<(List<Text>, Text)>()
  for action in actions {
    before = marks_and_dots(tab)
    take_action(tab, other, action)
    if action is :undo {
      expect marks_and_dots(tab) == (earlier.pop() else before)
    } else if marks_and_dots(tab) != before {
      is_elsewhere = action is :tag_elsewhere(_, _) | :groove_elsewhere
      if is_elsewhere { earlier.clear() } else { earlier.push(before) }
    }

    expect tab.is_disabled("Undo") == earlier.is_empty()
  }

  for before in reverse earlier {
    tab.click("Undo")
    expect marks_and_dots(tab) == before
  }

  expect tab.is_disabled("Undo")
}

test "whatever is done to the notes and dots, Undo goes back through all that they were" {
  set_time_limit(2m)
  var rng = random.new(each(0..4))
  expect_undo_to_retrace(List.filled_by(16, _ => draw_action(edit rng)))
}

test "Undo goes back through one action of each kind, and skips those that changed no mark" {
  set_time_limit(2m)
  expect_undo_to_retrace([
    :tag(3, 0),
    :tag_elsewhere(3, 1),
    :undo,
    :groove,
    :groove_elsewhere,
    :undo,
    :square(1, 0, true),
    :tag(2, 2),
    :tag(2, 2),
    :groove,
    :hint,
    :reading,
    :reading,
    :undo,
    :square(3, 2, false),
    :tag_elsewhere(3, 2),
    :peel,
  ])
}
