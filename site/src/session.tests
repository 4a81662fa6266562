// Each test plays the first night twice, with two shelves that give the same dishes and have no
// bottle in common. Above dish II, one makes Pearl and then turns red, and the other turns red
// first.
import test_tabs { BrowserTab, css, wait }
import ./chimes { SilentSpeaker, Speaker, listen_to }
import ./paint/layout { course_of }
import ./helpers { dot, drop_color, finish_night, label_all, open_game, true_labels }

const other_seed = 14_408
const other_labels = ["Cinder", "Hush", "Ash", "Brine", "Fable", "Dusk", "Echo", "Gloam"]
const impossible_labels = ["Ash", "Brine", "Cinder", "Dusk", "Echo", "Fable", "Gloam", "Hush"]

with test_tabs, Meddler = Nobody {}

// A scene returns all that it saw, and ends by handing in the first shelf's labels.
fn expect_same_with_either_shelf(scene: fn(BrowserTab) -> List<Text>) {
  tab = open_game()
  first = scene(tab)
  expect tab.has_text(css("#verdict"), "8 of 8 right")

  tab.store(:local, "diary", none)
  Meddler.shuffle_seed.answer_next(other_seed)
  tab.reload()
  second = scene(tab)
  expect tab.has_text(css("#verdict"), "0 of 8 right")
  expect tab.texts(css(".corrected"))
    == List.filled_by(8, i => "{true_labels[i]} {other_labels[i]}")

  expect first.size == second.size
  for i, seen in first { expect seen == second[i] }
}

fn start_west_pane(tab: BrowserTab) {
  dot(tab, 0, [1, 5])
  dot(tab, 1, [3, 6, 8])
  tab.click("Release the west pane")
}

// The screen's words and controls, with what only a style would show.
fn look_at(tab: BrowserTab) -> Text {
  "{tab.screen()} {tab.count(css(".ruled-out"))} {tab.texts(css(".primary, .fits, .clashes")).join(", ")}"
}

test "the readings and hints don't depend on what's in the bottles" {
  set_time_limit(2m)
  expect_same_with_either_shelf(tab => {
    var seen: List<Text> = [look_at(tab)]
    start_west_pane(tab)
    wait(6s)
    for target in [
      "How to play",
      "To the window",
      css("#dish-0"),
      "Close",
      "Ask for a hint",
      css("#dish-1"),
      "Pencil in this reading",
    ] {
      tab.click(target)
      seen.push(look_at(tab))
    }

    for _ in 0..8 {
      tab.click("Ask for a hint")
      seen.push(look_at(tab))
    }

    expect tab.has_text(css(".speech"), "nothing to add")
    finish_night(tab, true_labels)
    seen
  })
}

test "the outlooks and forecasts don't depend on what's in the bottles" {
  set_time_limit(2m)
  expect_same_with_either_shelf(tab => {
    var seen = List<Text>()
    dot(tab, 3, [1, 2, 6])
    start_west_pane(tab)

    // The first look is while the drops run, and the second is once they've landed.
    for _ in 0..2 {
      seen.push(look_at(tab))
      for target in ["Forecast for dish IV", css(".looks label:last-child"), "Close"] {
        tab.click(target)
        seen.push(look_at(tab))
      }

      wait(6s)
    }

    finish_night(tab, true_labels)
    seen
  })
}

test "the cat's comments and questions don't depend on whether the labels are right" {
  set_time_limit(2m)
  expect_same_with_either_shelf(tab => {
    var seen = List<Text>()
    start_west_pane(tab)
    wait(6s)
    for names in [impossible_labels, other_labels, true_labels] {
      label_all(tab, names)
      seen.push(look_at(tab))
      for target in ["Hand in labels (8 of 8)", "Keep working", "Ask for a hint"] {
        tab.click(target)
        seen.push(look_at(tab))
      }
    }

    // With no pane left, labels that fit aren't questioned, even if they're wrong.
    dot(tab, 3, [2])
    dot(tab, 6, [2])
    tab.click("Release the middle pane")
    helpers.release(tab, "east")
    seen.push(look_at(tab))
    tab.click("Hand in labels (8 of 8)")
    seen
  })
}

test "what's painted as the drops run doesn't depend on how they react under the frost" {
  set_time_limit(2m)
  expect_same_with_either_shelf(tab => {
    var seen = List<Text>()
    start_west_pane(tab)
    for _ in 0..13 {
      wait(400ms)
      seen.push(look_at(tab))
      for y in [128.0, 150.0, 206.0, 284.0, 310.0, 413.0] {
        color = drop_color(tab, "west", course_of(1).x_at(1, y), y)
        seen.push("{color.r} {color.g} {color.b} {color.a}")
      }
    }

    finish_night(tab, true_labels)
    seen
  })
}

test "the notes that sound as the drops run don't depend on how they react under the frost"
    with Speaker = SilentSpeaker {} {
  set_time_limit(2m)
  expect_same_with_either_shelf(tab => {
    heard = listen_to(() => start_west_pane(tab))

    // There's one for each of five dots and three stages, and a chord of three for the landing.
    expect heard.size == 11
    finish_night(tab, true_labels)
    heard
  })
}
