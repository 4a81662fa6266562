// Undoing dots. The tests of undoing notes are in views/notebook.tests.
import random
import test_tabs { BoundingBox, BrowserTab, css, open_blank_tab, wait }
import ./helpers {
  cross, dot, dot_west_pane, dots, finish_night, full_west_pane, inlet, label, looks, marks,
  open_game, outlooks, release, true_labels, west_dishes,
}

with test_tabs

test "Undo takes back one dot at a time, with its outlook, and leaves the bottle that's held" {
  tab = open_game()
  tab.click("Bottle 3")
  expect tab.is_disabled("Undo")
  dot(tab, 0, [1, 5])
  expect outlooks(tab) == ["At worst 14,400 ways left.", "", ""]
  tab.click("Undo")
  expect dots(tab) == "I: 1" and outlooks(tab) == ["Would tell you nothing.", "", ""]
  tab.click("Undo")
  expect dots(tab) == "" and outlooks(tab) == ["", "", ""] and tab.count(css(".forecast")) == 0
  expect tab.is_disabled("Undo") and tab.attribute("Bottle 5", "aria-pressed") == "true"
}

test "replacing a dot and rubbing it off are steps, but a drag that changes nothing isn't" {
  tab = open_game()
  dot(tab, 0, [1, 5])
  tab.press("2")
  tab.click(inlet(0, 1))
  expect dots(tab) == "I: 1 2"
  tab.click("Undo")
  expect dots(tab) == "I: 1 5"
  tab.press("5")
  tab.click(inlet(0, 1))
  expect dots(tab) == "I: 1"
  tab.click("Undo")
  expect dots(tab) == "I: 1 5"
  tab.drag("Bottle 5", inlet(0, 1))
  tab.click("Undo")
  expect dots(tab) == "I: 1"
}

test "a dot by the keyboard or a drag is one step" {
  tab = open_game()
  tab.press_in(inlet(0, 0), "enter")
  tab.drag("Bottle 7", inlet(0, 0))
  tab.press_in(inlet(0, 0), "space")
  expect dots(tab) == ""
  for left in ["I: 7", "I: 1", ""] {
    tab.press("meta+z")
    expect dots(tab) == left
  }

  expect tab.is_disabled("Undo")
}

test "one Undo brings back a wiped pane, and a reload keeps its dots but forgets the steps" {
  set_time_limit(2m)
  tab = open_game()
  dot_west_pane(tab)
  dot(tab, 5, [6, 7])
  tab.click("Wipe the west pane")
  expect dots(tab) == "VI: 6 7"
  if each(true, false) { tab.click("Undo") } else { tab.press("ctrl+z") }
  expect dots(tab) == "{full_west_pane}, VI: 6 7" and outlooks(tab)[0] == "At worst 142 ways left."
  tab.reload()
  expect dots(tab) == "{full_west_pane}, VI: 6 7" and tab.is_disabled("Undo")
}

test "steps on the dots and on the notes are taken back in one order" {
  tab = open_game()
  dot(tab, 0, [1])
  label(tab, 1, "Ash")
  dot(tab, 5, [6])
  cross(tab, 2, "Brine")
  expect dots(tab) == "I: 1, VI: 6" and marks(tab) == ["1 as Ash: labeled", "2 as Brine: crossed"]
  tab.press("ctrl+z")
  expect dots(tab) == "I: 1, VI: 6" and marks(tab) == ["1 as Ash: labeled"]
  tab.press("ctrl+z")
  expect dots(tab) == "I: 1" and marks(tab) == ["1 as Ash: labeled"]
  tab.press("ctrl+z")
  expect dots(tab) == "I: 1" and marks(tab) == []
  tab.press("ctrl+z")
  expect dots(tab) == "" and marks(tab) == []
}

test "Ctrl+Z waits for a forecast to close, and the forecast then follows the dots" {
  set_time_limit(2m)
  tab = open_game()
  dot(tab, 0, [1, 5])
  tab.click("Forecast for dish I")
  tab.press("ctrl+z")
  expect dots(tab) == "I: 1 5"
  tab.click("Close")
  tab.press("ctrl+z")
  expect dots(tab) == "I: 1"
  tab.click("Forecast for dish I")
  expect looks(tab) == ["clear liquid 40,320"]
}

test "Ctrl+Z goes on working once it has removed the forecast button that had the focus" {
  tab = open_game()
  dot(tab, 5, [6])
  dot(tab, 0, [1])
  tab.focus("Forecast for dish I")
  tab.press("ctrl+z")
  tab.press("ctrl+z")
  expect dots(tab) == ""
}

test "another tab's dot forgets the steps, and that tab's Undo takes it from both" {
  set_time_limit(2m)
  (tab, other) = (open_game(), open_game())
  dot(tab, 0, [1, 5])
  dot(other, 5, [6])
  expect dots(tab) == "I: 1 5, VI: 6" and tab.is_disabled("Undo")
  other.click("Undo")
  expect dots(tab) == "I: 1 5" and dots(other) == "I: 1 5"
  expect tab.is_disabled("Undo") and other.is_disabled("Undo")
}

test "Undo doesn't erase dots from another tab that this one hasn't heard of" {
  (tab, other) = (open_game(), open_game(browser: "other"))
  dot(tab, 0, [1])
  dot(other, 0, [1, 5])
  tab.store(:local, "diary", other.stored(:local, "diary"), is_heard: false)
  if each(false, true) { dot(tab, 5, [6]) }
  tab.click("Undo")
  expect dots(tab) == "I: 1 5" and tab.is_disabled("Undo")
}

test "the steps outlast another night's dots, but not leaving for a night with the same ones" {
  (tab, other) = (open_game(), open_game("/?night=2"))
  dot(tab, 0, [1])
  dot(other, 0, [1])
  expect tab.is_enabled("Undo")
  tab.click("Night 2")
  expect dots(tab) == "I: 1" and tab.is_disabled("Undo")
  tab.back()
  expect dots(tab) == "I: 1" and tab.is_disabled("Undo")
}

test "a released pane leaves nothing to undo, while its drops run or after" {
  set_time_limit(2m)
  tab = open_game()
  dot_west_pane(tab)
  tab.click("Release the west pane")
  expect tab.is_disabled("Undo")
  tab.press("ctrl+z")
  wait(6s)
  tab.press("ctrl+z")
  expect dots(tab) == full_west_pane and tab.texts(css(".dishes b")) == west_dishes
  expect tab.is_disabled("Undo")
}

test "Undo passes over a released pane's steps to the others, whichever tab released it" {
  set_time_limit(2m)
  (tab, other) = (open_game(), open_game())
  dot(tab, 0, [3])
  label(tab, 1, "Ash")
  tab.click("Wipe the west pane")
  dot(tab, 5, [6])
  dot(tab, 0, [1, 5])
  release(if each(true, false) { tab } else { other }, "west")
  tab.click("Undo")
  expect dots(tab) == "I: 1 5" and marks(tab) == ["1 as Ash: labeled"]
  tab.click("Undo")
  expect dots(tab) == "I: 1 5" and marks(tab) == [] and tab.is_disabled("Undo")
  expect tab.texts(css(".dishes b")) == ["red liquid"]
}

test "Undo leaves the dots of a pane that another tab has released unheard" {
  (tab, other) = (open_game(), open_game(browser: "other"))
  dot(tab, 5, [6])
  dot(tab, 0, [1, 5])
  other.store(:local, "diary", tab.stored(:local, "diary"))
  other.click("Release the west pane")
  tab.store(:local, "diary", other.stored(:local, "diary"), is_heard: false)
  tab.click("Undo")
  expect dots(tab) == "I: 1 5" and tab.is_disabled(inlet(0, 0)) and tab.is_disabled("Undo")
}

const near_undo = css(".near-undo button")

fn is_in_view(box: BoundingBox, width: Int, height: Int) -> Bool {
  0.0 <= box.x <= F64(width) - box.width and 0.0 <= box.y <= F64(height) - box.height
}

test "a phone has the rings and an Undo in view together, which brings back a wiped pane" {
  set_time_limit(2m)
  (width, height) = each((390, 800), (360, 640), (844, 390))
  tab = open_game()
  tab.resize(width, height)
  expect tab.is_disabled(near_undo)
  dot_west_pane(tab)
  tab.tap("Wipe the west pane")

  // Only a shorter screen has had to scroll to Wipe.
  if height < 800 { tab.scroll_by(css("html"), 0.0, -1000.0) }
  for box in tab.bounding_boxes(css(".pane-west .inlet")) + [tab.bounding_box(near_undo)] {
    expect is_in_view(box, width, height)
  }

  tab.tap(near_undo)
  expect dots(tab) == full_west_pane
}

test "the Undo beside the panes stays for the last pane and after a release, and goes at dawn" {
  set_time_limit(2m)
  tab = open_game()
  tab.resize(1280, 800)
  expect not tab.is_visible(near_undo)
  tab.resize(390, 800)
  label(tab, 1, "Ash")
  dot(tab, 8, [1, 2, 3])
  release(tab, "east")
  expect is_in_view(tab.bounding_box(inlet(8, 2)), 390, 800)
  expect is_in_view(tab.bounding_box(near_undo), 390, 800)
  tab.tap(near_undo)
  expect dots(tab) == "IX: 1 2 3" and marks(tab) == [] and tab.is_disabled(near_undo)
  finish_night(tab, true_labels)
  expect not tab.is_visible(near_undo)
}

// Buttons are larger on a touch screen.
fn open_phone(width: Int, height: Int) -> BrowserTab {
  tab = open_blank_tab()
  tab.add_touch_screen()
  tab.resize(width, height)
  tab.visit("/")
  tab.set_frame_rate(5)
  tab
}

fn scroll_to_top(tab: BrowserTab) { tab.scroll_by(css("html"), 0.0, -5000.0) }

// A finger lands on whatever is on top, where `tap` would look for a clear part of its target.
fn tap_middle(tab: BrowserTab, target: Str) {
  (box, page) = (tab.bounding_box(target), tab.bounding_box(css("body")))
  (x, y) = (box.x + box.width / 2.0 - page.x, box.y + box.height / 2.0 - page.y)
  tab.finger_down(css("body"), x, y)
  tab.finger_up()
}

fn scroll_down_to(tab: BrowserTab, target: Str, height: Int) {
  box = tab.bounding_box(target)
  hidden = box.y + box.height - F64(height)
  if hidden > 0.0 { tab.scroll_by(css("html"), 0.0, hidden.ceil()) }
}

test "a tap on the last forecast, as soon as it shows, opens it and takes back no dot" {
  set_time_limit(2m)
  (width, height) = each((375, 667), (360, 640), (412, 732), (844, 390), (1024, 690))
  tab = open_phone(width, height)
  dot(tab, 8, [1, 2, 3])
  scroll_to_top(tab)
  scroll_down_to(tab, css("#forecast-8 small"), height)
  tap_middle(tab, css("#forecast-8 small"))
  expect dots(tab) == "IX: 1 2 3" and tab.texts(css("dialog h2")) == ["Forecast for dish IX"]
}

test "on a very short screen, a tap on the last ring dots it, and Undo is in view to take that back" {
  set_time_limit(2m)
  tab = open_phone(568, 320)
  dot(tab, 8, [1])
  scroll_to_top(tab)
  scroll_down_to(tab, inlet(8, 2), 320)
  tap_middle(tab, inlet(8, 2))
  expect dots(tab) == "IX: 1 - 1"
  for target in [inlet(8, 0), inlet(8, 2), near_undo] {
    expect is_in_view(tab.bounding_box(target), 568, 320)
  }

  tap_middle(tab, near_undo)
  expect dots(tab) == "IX: 1"
}

// The panes are swiped, and only the part of them that's inside the casement shows.
fn shown_parts(tab: BrowserTab, target: Str) -> List<BoundingBox> {
  frame = tab.bounding_box(css(".casement"))
  tab.bounding_boxes(target).filter(box => box.overlaps(frame)).map(box => {
    (left, right) = (max(box.x, frame.x), min(box.x + box.width, frame.x + frame.width))
    BoundingBox { ..box, x: left, width: right - left }
  })
}

// The rings and dishes take taps well beyond their outlines, so all of the glass counts.
fn expect_undo_to_be_clear(tab: BrowserTab, width: Int, height: Int) {
  undos = tab.bounding_boxes(css("button", text: "Undo"))
  controls = shown_parts(tab, css(".glazing, .casement button"))
    + tab.bounding_boxes(css(":is(a, button):not(.casement *)"))
  for undo in undos { expect controls.filter(box => box.overlaps(undo)) == [undo] }

  if shown_parts(tab, css(".inlet")).any(ring => is_in_view(ring, width, height)) {
    expect undos.any(
      undo => is_in_view(
        BoundingBox { ..undo, y: undo.y + undo.height / 2.0, height: 0.0 },
        width,
        height,
      )
    )
  }
}

// There's a width from each of the page's layouts, and the height and the swipes are drawn.
test "at any size and scroll, Undo lies over nothing that takes a tap, and shows if a ring does" {
  set_time_limit(4m)
  seed = each(0..4)
  var rng = random.new(seed)
  tab = if seed % 2 == 0 { open_phone(390, 800) } else { open_game() }
  dot(tab, 2, [1, 5])
  release(tab, "west")
  for dish in [5, 8] { dot(tab, dish, [1, 2]) }

  for (narrowest, widest) in [(320, 416), (416, 704), (704, 1056), (1056, 2560)] {
    for (shortest, tallest) in [(240, 340), (340, 600), (600, 1100)] {
      width = narrowest + rng.below(widest - narrowest)
      height = shortest + rng.below(tallest - shortest)
      tab.resize(width, height)
      tab.scroll_by(css(".casement"), F64(rng.below(2000) - 1000), 0.0)
      scroll_to_top(tab)

      // A step is shorter than Undo and the smallest button together, so it skips no overlap.
      loop {
        expect_undo_to_be_clear(tab, width, height)
        panes = tab.bounding_box(css(".casement"))
        tab.scroll_by(css("html"), 0.0, 45.0)
        if panes.y + panes.height < 0.0 or tab.bounding_box(css(".casement")) == panes { break }
      }
    }
  }
}
