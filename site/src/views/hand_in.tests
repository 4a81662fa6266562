import test_tabs { BrowserTab, css, wait }
import ../helpers {
  cross, dot, dot_west_pane, hand_in_anyway, inlet, label, label_all, open_game, prove_in_two_panes,
  release, seals, true_labels,
}

with test_tabs

test "the labels can't be handed in while drops run" {
  set_time_limit(2m)
  tab = open_game()
  label_all(tab, true_labels)
  tab.click("Slow")
  dot(tab, 0, [1, 5])
  expect tab.is_enabled("Hand in labels (8 of 8)")
  tab.click("Release the west pane")
  expect tab.is_disabled("Hand in labels (8 of 8)")
  wait(7s)
  expect tab.is_disabled("Hand in labels (8 of 8)")
  wait(2s)
  expect tab.is_enabled("Hand in labels (8 of 8)")
}

test "a guess is questioned first, and a lucky one earns neither Proof nor Thrift" {
  tab = open_game()
  label_all(tab, true_labels[..7])
  expect tab.is_disabled("Hand in labels (7 of 8)")
  label(tab, 8, "Hush")
  tab.click("Hand in labels (8 of 8)")
  expect tab.has_text(css("dialog"), "you still have a clean pane")
  tab.click("Keep working")
  hand_in_anyway(tab)
  expect seals(tab) == ["Truth", "Wit"]
}

test "going back while the question is open hands in neither night" {
  tab = open_game()
  label_all(tab, true_labels)
  tab.click("Night 2")
  label_all(tab, true_labels)
  tab.click("Hand in labels (8 of 8)")
  tab.back()
  expect tab.count(css("dialog")) == 0
  expect tab.is_enabled("Hand in labels (8 of 8)")
  tab.forward()
  expect tab.is_enabled("Hand in labels (8 of 8)")
}

const changed_elsewhere = "This night was changed in another tab."

fn ask_with_one_pane_run(tab: BrowserTab) {
  dot_west_pane(tab)
  release(tab, "west")
  label_all(tab, true_labels)
  tab.click("Hand in labels (8 of 8)")
  expect tab.is_visible("Hand in these labels?")
}

test "the question closes, and says why, when another tab swaps two labels" {
  set_time_limit(2m)
  (tab, other) = (open_game(), open_game())
  ask_with_one_pane_run(tab)
  label_all(other, ["Fable", "Ash"])
  expect tab.count(css("dialog")) == 0 and tab.count(css("#verdict")) == 0
  expect tab.is_visible(changed_elsewhere)
  expect tab.is_disabled("Undo")

  // The player may be a long time in the other tab.
  wait(1m)
  expect tab.is_visible(changed_elsewhere)
  tab.click(each("Dismiss", "Night 2"))
  expect not tab.is_visible(changed_elsewhere)
}

test "the question stays when another tab plays another night" {
  set_time_limit(2m)
  (tab, other) = (open_game(), open_game("/?night=2"))
  ask_with_one_pane_run(tab)
  other.click(inlet(0, 0))
  tab.click("Hand them in")
  expect tab.is_visible("8 of 8 right: Journeyman") and seals(tab) == ["Truth", "Wit"]
  expect not tab.is_visible(changed_elsewhere) and tab.is_focused(css("#verdict"))
}

type Meddling = swap | peel | cross | dot | release | hint | hand_in

fn meddle(tab: BrowserTab, meddling: Meddling) {
  match meddling {
    :swap => label_all(tab, ["Fable", "Ash"])
    :peel => tab.click("Peel labels")
    :cross => cross(tab, 1, "Brine")
    :dot => tab.click(inlet(8, 0))
    :release => tab.click("Release the middle pane")
    :hint => tab.click("Ask for a hint")
    :hand_in => hand_in_anyway(tab)
  }
}

// The other tab has a browser of its own, so that the test can choose whether its save is heard.
test "only the game that was asked about is handed in, however another tab changes it" {
  set_time_limit(2m)
  (tab, other) = (open_game(), open_game(browser: "other"))
  dot(tab, 0, [1, 5])
  dot(tab, 3, [2])
  tab.click("Release the west pane")
  label_all(tab, ["Hush", "Fable", "Gloam", "Echo", "Dusk", "Brine", "Cinder", "Ash"])
  tab.reload()
  asked = tab.stored(:local, "diary")
  other.store(:local, "diary", asked)
  meddle(other, each(Meddling.all))
  changed = other.stored(:local, "diary")
  expect changed != asked

  for is_heard in [true, false] {
    tab.store(:local, "diary", asked)
    tab.click("Hand in labels (8 of 8)")
    expect not tab.is_visible(changed_elsewhere)
    tab.store(:local, "diary", changed, is_heard: is_heard)
    if not is_heard { tab.click("Hand them in") }
    expect tab.count(css("dialog")) == 0 and tab.is_visible(changed_elsewhere)
    expect tab.stored(:local, "diary") == changed
  }
}

test "labels that need no question aren't handed in if they've changed unheard" {
  set_time_limit(2m)
  tab = open_game()
  prove_in_two_panes(tab)
  label_all(tab, ["Fable", "Ash", "Gloam", "Echo", "Dusk", "Brine", "Cinder", "Hush"])
  swapped = tab.stored(:local, "diary")
  label_all(tab, ["Ash", "Fable"])
  tab.store(:local, "diary", swapped, is_heard: false)
  tab.click("Hand in labels (8 of 8)")
  expect tab.count(css("#verdict")) == 0 and tab.is_visible(changed_elsewhere)
}

test "going back to a different game while the question is open isn't blamed on another tab" {
  tab = open_game()
  tab.click("Night 2")
  label_all(tab, true_labels)
  tab.click("Hand in labels (8 of 8)")
  tab.back()
  expect tab.count(css("dialog")) == 0 and not tab.is_visible(changed_elsewhere)
  tab.forward()
  expect tab.is_enabled("Hand in labels (8 of 8)") and not tab.is_visible(changed_elsewhere)
}
