// The night that's being played.
import ./address
import ./chimes
import ./motion
import ./moves
import ./rules/channel { Groove }
import ./rules/clues { Clue }
import ./rules/flow { Flow, Glimpse }
import ./rules/game { Game, Move }
import ./rules/hints
import ./rules/night { Bottle, Night, bottles }
import ./rules/notes { Labels }
import ./rules/panes { Dish, Pane }
import ./rules/sight
import ./saving/settings
import ./words

// A night's number decides both its book and its bottles. This lets a test shuffle just the
// bottles, to see that the page doesn't give them away.
pub port Meddler {
  shuffle_seed() pure -> Int?
}

pub data Nobody {}

pub Nobody is Meddler {
  fn shuffle_seed(self) -> Int? { none }
}

pub live tonight = Night(address.night_number, shuffle_seed: Meddler.shuffle_seed())
pub live current = moves.current

// The bottle that the next dot comes from.
pub var held: Bottle = 0
pub var is_dragging = false

var flows = [Flow.finished(); 3]

live are_flows_finished = @flows.all(flow => flow.is_finished())

live landed_panes = Pane.all.filter(
  pane => @current.is_spent(pane) and (@current.is_over or @flows[Int(pane)].has_landed())
)

pub live found = sight.clues_found(@tonight, @current, @landed_panes)
pub live revealed = sight.revealed_shelf(@tonight, @current)
pub live ways = clues.ways_left(@tonight.book, @found)
pub live is_running = @flows.any(flow => not flow.has_landed())

// A reply of the cat's, with the game that it left and the clues that it went by. It's out of date
// once either has changed.
data SpokenReply { sentence: Text, game: Game, found: List<Clue> }

var last_reply: SpokenReply? = none

task leave_old_night {
  restart on address.night_number

  @flows = [Flow.finished(); 3]
  @last_reply = none
}

task run_drops {
  run while not @are_flows_finished

  await motion.run_frames(
    () => @are_flows_finished,
    ms => {
      for edit flow in @flows { advance(edit flow, ms) }
    },
  )
}

// The notes fall as the drops do.
fn advance(edit flow: Flow, ms: Size) {
  leg_before = flow.leg()
  flow.advance(ms, settings.speed)
  if flow.leg() == leg_before or flow.is_finished() { return }
  if flow.has_landed() { chimes.ring([0, 3, 5]) } else { chimes.ring([5 - flow.leg()]) }
}

pub fn glimpses_of(pane: Pane) -> List<Glimpse> {
  pane.dishes().filter_map(dish => sight.glimpse_of(@tonight, @current, dish, @flows[Int(pane)]))
}

pub fn release(pane: Pane) {
  if not @current.can_release(pane) { return }
  @flows[Int(pane)] = Flow()
  play(:release(pane))
}

pub fn play(move: Move) { moves.play([move]) }

pub fn pencil_in(labels: Labels) {
  moves.play(bottles.filter_map(bottle => Move.mark(bottle, try labels[bottle], :labeled)))
}

pub fn ask_cat() {
  reply = hints.reply(@ways, @current.notes)
  sentence = words.tell_reply(reply, @current.notes)
  if reply is :hint(hint) { play(:take_hint(hint)) }
  @last_reply = SpokenReply { sentence, game: @current, found: @found }
}

pub fn standing_reply() -> Text? {
  spoken = try @last_reply
  if spoken.game == @current and spoken.found == @found { spoken.sentence } else { none }
}

// Once the frost has melted, the panes run again with every meeting in view.
pub fn replay() {
  if @current.is_over { @flows = [Flow(); 3] }
}

pub fn pick_up(bottle: Bottle) { @held = bottle }

pub fn start_dragging(bottle: Bottle) { (@held, @is_dragging) = (bottle, true) }
pub fn stop_dragging() { @is_dragging = false }

// Dots the held bottle on a groove, or wipes it off if it's already there.
pub fn touch_groove(dish: Dish, groove: Groove) {
  is_there = @current.dots[dish][groove] == @held
  play(:dot(dish, groove, if is_there { none } else { @held }))
  if not is_there { chimes.ring([@held]) }
}
