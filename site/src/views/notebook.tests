import random { Rng }
import test_tabs { BrowserTab, css }
import ../helpers {
  cross, dot, dots, finish_night, hand_in_anyway, inlet, label, label_all, marks, open_game,
  release, seals, square, tag, tags, true_labels,
}

with test_tabs

test "the grid and the tags show the same labels, and a label is only ever on one bottle" {
  tab = open_game()
  tab.click("Bottle 2 as Dusk: blank")
  expect tags(tab) == ["", "dusk", "", "", "", "", "", ""]
  expect tab.count(css(".ruled-out")) == 14
  label(tab, 8, "Dusk")
  expect tags(tab) == ["", "", "", "", "", "", "", "dusk"]
  expect tab.name_of(css(".labeled")) == "Bottle 8 as Dusk: labeled"
  label(tab, 8, "?")
  expect tab.count(css(".labeled")) == 0
}

test "a second click rubs a mark out, and peeling the labels leaves the crosses" {
  tab = open_game()
  tab.click("Bottle 1 as Ash: blank")
  tab.click("Cross out")
  tab.click("Bottle 3 as Echo: blank")
  tab.click("Bottle 4 as Hush: blank")
  tab.click("Bottle 4 as Hush: crossed")
  tab.click("Peel labels")
  expect tab.name_of(css(".square:not(.blank)")) == "Bottle 3 as Echo: crossed"
  expect tab.is_disabled("Peel labels")
}

test "Undo brings back peeled labels, and a reload keeps them but forgets the steps" {
  set_time_limit(2m)
  tab = open_game()
  expect tab.is_disabled("Undo")
  label_all(tab, true_labels)
  cross(tab, 1, "Brine")
  tab.click("Peel labels")
  expect marks(tab) == ["1 as Brine: crossed"]

  all_eight = true_labels.map(name => name.lower_ascii())
  tab.click("Undo")
  expect tags(tab) == all_eight and tab.is_visible("Bottle 1 as Brine: crossed")
  tab.click("Undo")
  expect tags(tab) == all_eight and tab.count(css(".crossed")) == 0
  tab.reload()
  expect tags(tab) == all_eight and tab.is_disabled("Undo")
}

test "one Undo takes back a whole reading, and leaves its pane spent" {
  set_time_limit(2m)
  tab = open_game()
  dot(tab, 0, [1, 5])
  release(tab, "west")
  label_all(tab, ["Brine", "Ash"])
  tab.click(css("#dish-0"))
  expect tab.texts(css(".rehearsal span")) == ["Ash", "Dusk"]
  tab.click("Pencil in this reading")
  expect marks(tab) == ["1 as Ash: labeled", "5 as Dusk: labeled"]
  tab.click("Undo")
  expect marks(tab) == ["1 as Brine: labeled", "2 as Ash: labeled"]
  expect tab.texts(css(".dishes b")) == ["red liquid"] and tab.is_disabled(inlet(0, 0))
}

test "Undo takes back a hint's marks, but not its price or a night that's been handed in" {
  set_time_limit(2m)
  tab = open_game()
  dot(tab, 0, [1, 5])
  release(tab, "west")
  cross(tab, 1, "Ash")
  cross(tab, 1, "Brine")
  tab.click("Ask for a hint")
  expect marks(tab) == ["Brine", "Echo", "Gloam", "Hush"].map(name => "1 as {name}: crossed")
  tab.click("Undo")
  expect marks(tab) == ["1 as Ash: crossed", "1 as Brine: crossed"]
  expect not tab.has_text(css(".speech"), "I’ve marked it")

  finish_night(tab, true_labels)
  expect seals(tab) == ["Truth"] and tab.is_disabled("Undo")
  handed_in = tab.stored(:local, "diary")
  tab.press("ctrl+z")
  expect tab.stored(:local, "diary") == handed_in
}

type Action =
  | square(number: Int, name: Int, is_cross: Bool)
  | tag(number: Int, name: Int)
  | peel
  | reading
  | hint
  | groove
  | undo
  | tag_elsewhere(number: Int, name: Int)
  | groove_elsewhere

// With so few bottles and names, the actions often overwrite each other's marks, or change nothing.
fn draw_action(edit rng: Rng) -> Action {
  (number, name) = (rng.below(3) + 1, rng.below(3))
  choices: List<Action> = [
    :square(number, name, false),
    :square(number, name, true),
    :tag(number, name),
    :peel,
    :reading,
    :hint,
    :groove,
    :undo,
    :tag_elsewhere(number, name),
    :groove_elsewhere,
  ]

  choices[rng.below(choices.size)]
}

fn take_action(tab: BrowserTab, other: BrowserTab, action: Action) {
  match action {
    :square(number, name, is_cross) => {
      tab.click(if is_cross { "Cross out" } else { "Label" })
      tab.click(square(number, true_labels[name]))
    }
    :tag(number, name) => label(tab, number, true_labels[name])
    :peel => if tab.is_enabled("Peel labels") { tab.click("Peel labels") }
    :reading => {
      tab.click(css("#dish-0"))
      tab.click("Pencil in this reading")
    }
    :hint => tab.click("Ask for a hint")
    :groove => tab.click(inlet(3, 0))
    :undo => tab.press("ctrl+z")
    :tag_elsewhere(number, name) => label(other, number, true_labels[name])
    :groove_elsewhere => other.click(inlet(3, 1))
  }
}

fn marks_and_dots(tab: BrowserTab) -> (List<Text>, Text) { (marks(tab), dots(tab)) }

// The model is a list of what the grid and the rings showed before each action that changed them.
fn expect_undo_to_retrace(actions: [Action]) {
  (tab, other) = (open_game(), open_game())
  dot(tab, 0, [1, 2])
  tab.click("Release the west pane")
  tab.reload()

  var earlier = List<(List<Text>, Text)>()
  for action in actions {
    before = marks_and_dots(tab)
    take_action(tab, other, action)
    if action is :undo {
      expect marks_and_dots(tab) == (earlier.pop() else before)
    } else if marks_and_dots(tab) != before {
      is_elsewhere = action is :tag_elsewhere(_, _) | :groove_elsewhere
      if is_elsewhere { earlier.clear() } else { earlier.push(before) }
    }

    expect tab.is_disabled("Undo") == earlier.is_empty()
  }

  for before in reverse earlier {
    tab.click("Undo")
    expect marks_and_dots(tab) == before
  }

  expect tab.is_disabled("Undo")
}

test "whatever is done to the notes and dots, Undo goes back through all that they were" {
  set_time_limit(2m)
  var rng = random.new(each(0..4))
  expect_undo_to_retrace(List.filled_by(16, _ => draw_action(edit rng)))
}

test "Undo goes back through one action of each kind, and skips those that changed no mark" {
  set_time_limit(2m)
  expect_undo_to_retrace([
    :tag(3, 0),
    :tag_elsewhere(3, 1),
    :undo,
    :groove,
    :groove_elsewhere,
    :undo,
    :square(1, 0, true),
    :tag(2, 2),
    :tag(2, 2),
    :groove,
    :hint,
    :reading,
    :reading,
    :undo,
    :square(3, 2, false),
    :tag_elsewhere(3, 2),
    :peel,
  ])
}

test "Ctrl+Z and Cmd+Z undo, even once the button that had the focus is disabled" {
  tab = open_game()
  label_all(tab, ["Ash", "Brine"])
  tab.click("Peel labels")
  tab.press("ctrl+shift+z")
  tab.press("z")
  expect marks(tab) == []
  tab.press("ctrl+z")
  expect marks(tab) == ["1 as Ash: labeled", "2 as Brine: labeled"]
  tab.press("meta+z")
  expect marks(tab) == ["1 as Ash: labeled"]
}

test "Ctrl+Z does nothing while a dialog or a menu is open" {
  set_time_limit(2m)
  tab = open_game()
  dot(tab, 0, [1, 5])
  release(tab, "west")
  label_all(tab, true_labels)
  saved = tab.stored(:local, "diary")
  for opener in ["How to play", css("#dish-0"), "Hand in labels (8 of 8)", tag(3)] {
    tab.click(opener)
    tab.press("ctrl+z")
    tab.press("meta+z")
    expect tab.stored(:local, "diary") == saved
    tab.press("escape")
  }

  tab.press("ctrl+z")
  expect tab.is_visible("Hand in labels (7 of 8)")
}

test "the steps are forgotten on leaving the night, even for one with the same notes" {
  tab = open_game()
  label(tab, 1, "Ash")
  tab.click("Peel labels")
  tab.click("Night 2")
  expect tab.is_disabled("Undo")
  tab.back()
  expect tab.is_disabled("Undo")
}

test "the steps outlast another tab's notes on another night, but not a change that it takes back" {
  (tab, other) = (open_game(), open_game("/?night=2"))
  label(tab, 1, "Ash")
  label(other, 2, "Brine")
  expect tab.is_enabled("Undo")
  other.click("Night 1")
  tab.hide()
  label(other, 2, "Brine")
  other.click("Undo")
  tab.show()
  expect marks(tab) == ["1 as Ash: labeled"] and tab.is_disabled("Undo")
}

test "Undo doesn't erase notes from another tab that this one hasn't heard of" {
  tab = open_game()
  label(tab, 2, "Brine")
  elsewhere = tab.stored(:local, "diary") else panic("a game was played")
  tab.click("Peel labels")
  label(tab, 1, "Ash")
  tab.store(:local, "diary", elsewhere, is_heard: false)
  if each(false, true) { label(tab, 3, "Cinder") }
  tab.click("Undo")
  expect marks(tab) == ["2 as Brine: labeled"] and tab.is_disabled("Undo")
}

test "Undo works when storage is full" {
  tab = open_game()
  label(tab, 1, "Ash")
  tab.set_storage_full(true)
  label(tab, 2, "Brine")
  tab.press("ctrl+z")
  expect marks(tab) == ["1 as Ash: labeled"] and tab.is_enabled("Undo")
}

test "at dawn the notes tell right labels from wrong ones, and mark the true squares" {
  set_time_limit(2m)
  tab = open_game()
  cross(tab, 2, "Fable")
  cross(tab, 3, "Ash")
  swapped = ["Fable", "Ash", "Gloam", "Echo", "Dusk", "Brine", "Cinder", "Hush"]
  label_all(tab, swapped)
  for i, name in swapped { expect tab.is_visible("Bottle {i + 1} as {name}: labeled") }
  expect tab.count(css(".wrong, .missed, .square small")) == 0

  hand_in_anyway(tab)
  for name in [
    "1 as Fable: labeled, wrong", "2 as Ash: labeled, wrong", "1 as Ash: blank, but true",
    "2 as Fable: crossed, but true", "3 as Ash: crossed",
  ] {
    expect tab.is_visible("Bottle {name}")
  }

  for i in 2..8 {
    expect tab.is_visible("Bottle {i + 1} as {swapped[i]}: labeled, right")
  }

  expect tab.texts(css(".square small")) == ["true", "wrong", "wrong", "true"]
  expect tab.count(css(".labeled:not(.wrong) svg")) == 6 and tab.count(css(".missed")) == 2
}
