// Where the Undo beside the panes shows. What it takes back is tested in ../undo.tests.
import random
import test_tabs { BoundingBox, BrowserTab, css, open_blank_tab }
import ../helpers {
  dot, dot_west_pane, dots, finish_night, full_west_pane, inlet, label, marks, open_game, release,
  true_labels,
}

with test_tabs

const near_undo = css(".near-undo button")

fn is_in_view(box: BoundingBox, width: Int, height: Int) -> Bool {
  0.0 <= box.x <= F64(width) - box.width and 0.0 <= box.y <= F64(height) - box.height
}

test "a phone has the rings and an Undo in view together, which brings back a wiped pane" {
  set_time_limit(2m)
  (width, height) = each((390, 800), (360, 640), (844, 390))
  tab = open_game()
  tab.resize(width, height)
  expect tab.is_disabled(near_undo)
  dot_west_pane(tab)
  tab.tap("Wipe the west pane")

  // Only a shorter screen has had to scroll to Wipe.
  if height < 800 { tab.scroll_by(css("html"), 0.0, -1000.0) }
  for box in tab.bounding_boxes(css(".pane-west .inlet")) + [tab.bounding_box(near_undo)] {
    expect is_in_view(box, width, height)
  }

  tab.tap(near_undo)
  expect dots(tab) == full_west_pane
}

test "the Undo beside the panes stays for the last pane and after a release, and goes at dawn" {
  set_time_limit(2m)
  tab = open_game()
  tab.resize(1280, 800)
  expect not tab.is_visible(near_undo)
  tab.resize(390, 800)
  label(tab, 1, "Ash")
  dot(tab, 8, [1, 2, 3])
  release(tab, "east")
  expect is_in_view(tab.bounding_box(inlet(8, 2)), 390, 800)
  expect is_in_view(tab.bounding_box(near_undo), 390, 800)
  tab.tap(near_undo)
  expect dots(tab) == "IX: 1 2 3" and marks(tab) == [] and tab.is_disabled(near_undo)
  finish_night(tab, true_labels)
  expect not tab.is_visible(near_undo)
}

// Buttons are larger on a touch screen.
fn open_phone(width: Int, height: Int) -> BrowserTab {
  tab = open_blank_tab()
  tab.add_touch_screen()
  tab.resize(width, height)
  tab.visit("/")
  tab.set_frame_rate(5)
  tab
}

fn scroll_to_top(tab: BrowserTab) { tab.scroll_by(css("html"), 0.0, -5000.0) }

// A finger lands on whatever is on top, where `tap` would look for a clear part of its target.
fn tap_middle(tab: BrowserTab, target: Str) {
  (box, page) = (tab.bounding_box(target), tab.bounding_box(css("body")))
  (x, y) = (box.x + box.width / 2.0 - page.x, box.y + box.height / 2.0 - page.y)
  tab.finger_down(css("body"), x, y)
  tab.finger_up()
}

fn scroll_down_to(tab: BrowserTab, target: Str, height: Int) {
  box = tab.bounding_box(target)
  hidden = box.y + box.height - F64(height)
  if hidden > 0.0 { tab.scroll_by(css("html"), 0.0, hidden.ceil()) }
}

test "a tap on the last forecast, as soon as it shows, opens it and takes back no dot" {
  set_time_limit(2m)
  (width, height) = each((375, 667), (360, 640), (412, 732), (844, 390), (1024, 690))
  tab = open_phone(width, height)
  dot(tab, 8, [1, 2, 3])
  scroll_to_top(tab)
  scroll_down_to(tab, css("#forecast-8 small"), height)
  tap_middle(tab, css("#forecast-8 small"))
  expect dots(tab) == "IX: 1 2 3" and tab.texts(css("dialog h2")) == ["Forecast for dish IX"]
}

test "on a very short screen, a tap on the last ring dots it, and Undo is in view to take that back" {
  set_time_limit(2m)
  tab = open_phone(568, 320)
  dot(tab, 8, [1])
  scroll_to_top(tab)
  scroll_down_to(tab, inlet(8, 2), 320)
  tap_middle(tab, inlet(8, 2))
  expect dots(tab) == "IX: 1 - 1"
  for target in [inlet(8, 0), inlet(8, 2), near_undo] {
    expect is_in_view(tab.bounding_box(target), 568, 320)
  }

  tap_middle(tab, near_undo)
  expect dots(tab) == "IX: 1"
}

// The panes are swiped, and only the part of them that's inside the casement shows.
fn shown_parts(tab: BrowserTab, target: Str) -> List<BoundingBox> {
  frame = tab.bounding_box(css(".casement"))
  tab.bounding_boxes(target).filter(box => box.overlaps(frame)).map(box => {
    (left, right) = (max(box.x, frame.x), min(box.x + box.width, frame.x + frame.width))
    BoundingBox { ..box, x: left, width: right - left }
  })
}

// The rings and dishes take taps well beyond their outlines, so all of the glass counts.
fn expect_undo_to_be_clear(tab: BrowserTab, width: Int, height: Int) {
  undos = tab.bounding_boxes(css("button", text: "Undo"))
  controls = shown_parts(tab, css(".glazing, .casement button"))
    + tab.bounding_boxes(css(":is(a, button):not(.casement *)"))
  for undo in undos { expect controls.filter(box => box.overlaps(undo)) == [undo] }

  if shown_parts(tab, css(".inlet")).any(ring => is_in_view(ring, width, height)) {
    expect undos.any(
      undo => is_in_view(
        BoundingBox { ..undo, y: undo.y + undo.height / 2.0, height: 0.0 },
        width,
        height,
      )
    )
  }
}

// There's a width from each of the page's layouts, and the height and the swipes are drawn.
test "at any size and scroll, Undo lies over nothing that takes a tap, and shows if a ring does" {
  set_time_limit(4m)
  seed = each(0..4)
  var rng = random.new(seed)
  tab = if seed % 2 == 0 { open_phone(390, 800) } else { open_game() }
  dot(tab, 2, [1, 5])
  release(tab, "west")
  for dish in [5, 8] { dot(tab, dish, [1, 2]) }

  for (narrowest, widest) in [(320, 416), (416, 704), (704, 1056), (1056, 2560)] {
    for (shortest, tallest) in [(240, 340), (340, 600), (600, 1100)] {
      width = narrowest + rng.below(widest - narrowest)
      height = shortest + rng.below(tallest - shortest)
      tab.resize(width, height)
      tab.scroll_by(css(".casement"), F64(rng.below(2000) - 1000), 0.0)
      scroll_to_top(tab)

      // A step is shorter than Undo and the smallest button together, so it skips no overlap.
      loop {
        expect_undo_to_be_clear(tab, width, height)
        panes = tab.bounding_box(css(".casement"))
        tab.scroll_by(css("html"), 0.0, 45.0)
        if panes.y + panes.height < 0.0 or tab.bounding_box(css(".casement")) == panes { break }
      }
    }
  }
}
