// All that the player has done in one night, and the moves that change it.
import json { Json }
import ./channel { Groove, most_grooves }
import ./hints { Hint }
import ./night { Bottle, bottle_count }
import ./notes { Mark, Notes, is_marked, is_peeled }
import ./panes { Dish, Pane, dish_count, pane_of }
import ./substance { Essence }

// The bottle that's been dotted at the top of each of a channel's grooves, if any.
pub type Dots = [Bottle?; most_grooves]

const no_dots: Dots = [none; most_grooves]

// A game's dots and notes at one moment, which is all that Undo works on.
pub data Snapshot { dots: [Dots; dish_count], notes: Notes }

pub type Move =
  | dot(dish: Dish, groove: Groove, bottle: Bottle?)
  | wipe(Pane)
  | release(Pane)
  | mark(bottle: Bottle, essence: Essence, mark: Mark)
  | peel_labels
  | take_hint(Hint)
  | restore(Snapshot)
  | hand_in(agreed: Game)

pub type Game {
  pub readonly dots: [Dots; dish_count],
  spent: [Bool; 3],
  pub readonly notes: Notes,
  pub readonly was_helped: Bool = false,
  pub readonly is_over: Bool = false,
  // This leaves out any pane that was released before there were forecasts.
  pub readonly release_order: List<Pane> = [],
}
  // The order has only panes that were released, and each of them once.
  claim every pane in @release_order { @spent[Int(pane)] }
  // allow(slow-guard): There are three panes, so the test ends by the fourth.
  claim every turn, pane in @release_order { not @release_order[..turn].has(pane) }

pub Game is Json

pub fn Game.new() -> Game {
  claim not result.was_helped and not result.is_over
  claim every pane: Pane { not result.is_spent(pane) }

  Game { dots: [no_dots; dish_count], spent: [false; 3], notes: Notes() }
}

pub fn Game.is_spent(self, pane: Pane) -> Bool { @spent[Int(pane)] }
pub fn Game.clean_panes(self) -> Int { @spent.count(is_spent => not is_spent) }

pub fn Game.can_dot(self, pane: Pane) -> Bool { not @is_over and not @is_spent(pane) }

// A pane with no dots can't be released, so it can't be wasted by a stray click.
pub fn Game.can_release(self, pane: Pane) -> Bool {
  @can_dot(pane) and pane.dishes().any(dish => @dots[dish] != no_dots)
}

pub fn Game.can_hand_in(self) -> Bool { @notes.label_count() == bottle_count }

pub fn Game.snapshot(self) -> Snapshot { Snapshot { dots: @dots, notes: @notes } }

// As much of an earlier snapshot as can come back, since a pane that's been released keeps its
// dots.
pub fn Game.restorable(self, earlier: Snapshot) -> Snapshot {
  claim result.notes == earlier.notes
  claim every dish: Dish {
    result.dots[dish] == if @is_spent(pane_of(dish)) { @dots[dish] } else { earlier.dots[dish] }
  }

  var snapshot = earlier
  for dish in 0..dish_count {
    if @is_spent(pane_of(dish)) { snapshot.dots[dish] = @dots[dish] }
  }

  snapshot
}

// A move that isn't allowed does nothing.
pub fn Game.play(edit self, move: Move) {
  // Once the labels are handed in, nothing changes.
  claim if old @is_over { self == old self }
  claim if @is_over and not old @is_over { @notes.labels.all(label => label is not none) }

  // A pane runs once. After that it stays spent, and its dots stay as they were.
  claim every dish: Dish {
    if (old self).is_spent(pane_of(dish)) {
      @is_spent(pane_of(dish)) and @dots[dish] == (old @dots)[dish]
    }
  }

  // Only releasing a pane spends it.
  claim every pane: Pane {
    @is_spent(pane)
      == ((old self).is_spent(pane)
        or (move == Move.release(pane) and (old self).can_release(pane)))
  }

  // A release takes the next place in the order, and nothing else changes that.
  claim if move is :release(pane) and (old self).can_release(pane) {
    @release_order == old @release_order + [pane]
  } else {
    @release_order == old @release_order
  }

  // A hint stays counted, and nothing else counts as one.
  claim @was_helped == (old @was_helped or (move is :take_hint(_) and not old @is_over))

  // Only handing in this very game, with a full set of labels, ends it.
  spec is_handed_in =
    move == Move.hand_in(old self) and (old @notes).labels.all(label => label is not none)
  claim @is_over == (old @is_over or is_handed_in)

  // The labels that are judged are the ones that the player agreed to.
  claim if @is_over and not old @is_over {
    move is :hand_in(agreed) and @notes.labels == agreed.notes.labels
  }

  // No move loses more of the notes than it has to.
  claim old @is_over or match move {
    :mark(bottle, essence, mark) => is_marked(old @notes, @notes, bottle, essence, mark)
    :take_hint(hint) => hint.is_taken(old @notes, @notes)
    :peel_labels => is_peeled(old @notes, @notes)
    :restore(earlier) => @notes == earlier.notes
    else => @notes == old @notes
  }

  // Undo gives back dots and notes, and never a pane, a hint or a night.
  claim if move is :restore(_) { self == Game { ..old self, dots: @dots, notes: @notes } }
  claim if move is :restore(earlier) and not old @is_over {
    every dish: Dish {
      @is_spent(pane_of(dish)) or @dots[dish] == earlier.dots[dish]
    }
  }

  if @is_over { return }
  match move {
    :dot(dish, groove, bottle) => if not @is_spent(pane_of(dish)) { @dots[dish][groove] = bottle }
    :wipe(pane) => if not @is_spent(pane) {
      [left, center, right] = pane.dishes()
      (@dots[left], @dots[center], @dots[right]) = (no_dots, no_dots, no_dots)
    }
    :release(pane) => if @can_release(pane) {
      @spent[Int(pane)] = true
      @release_order.push(pane)
    }
    :mark(bottle, essence, mark) => @notes.set_mark(bottle, essence, mark)
    :peel_labels => @notes.peel_labels()
    :take_hint(hint) => {
      hint.write_in(edit @notes)
      @was_helped = true
    }
    :restore(earlier) => (@dots, @notes) = (@restorable(earlier).dots, earlier.notes)
    :hand_in(agreed) => @is_over = self == agreed and @can_hand_in()
  }
}
