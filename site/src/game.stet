// The state of play, and the moves that change it.
import storage
import extra/undo
import widgets/dialog
import ./rules/angle { Tumble }
import ./rules/display { Display }
import ./rules/hand { Direction, Hand }
import ./rules/lattice { Point }
import ./rules/progress { Progress }
import ./rules/solution { Solution }
import ./rules/stack { Placement, Stack }
import ./sound
import ./way_out

const most_cleared_unasked = 3

pub live saved = storage.slot("progress", Progress {}, on.outside_change: follow_other_tab())

pub var showing = @saved.value.resume_at()
pub var pile = @saved.value.stack_of(@showing)
pub var holding = first_hand(@pile)
pub var history = undo.History<Stack>.new()

// This counts the moves that lift or lower clusters, and not Undo, Redo or Start over.
pub var lifts_and_lowerings = 0

// The page's tests check these after every event. What's on the screen is what's saved for its
// display, and the hand is only ever over a spot that the stack would accept.
tested claim @saved.value.stack_of(@showing) == @pile
tested claim if @holding?.placement() is some(move) { @pile.accepts(move) }

// The solution that gave the latest hint, and the cluster that it was for.
var hint: (Solution, Int)? = none
pub live is_over_hint = is_holding_hint()

fn is_holding_hint() -> Bool {
  // A spot is called a hint only while a full solution has it, and all that's on the screen now.
  claim if result {
    @holding?.placement() is some(move) and any found: Solution { found.recommends(@pile, move) }
  }

  (found, cluster) = @hint else return false
  move = found.hint(@pile, cluster) else return false
  @holding?.placement() == move
}

// A fresh display begins with a cluster in hand, which shows what there is to do.
fn first_hand(start: Stack) -> Hand? {
  if start.placed.is_empty() { Hand.pick_up(start, 0) } else { none }
}

pub fn open(shown: Display) {
  if shown == @showing or not @saved.value.is_open(shown) { return }
  @showing = shown
  load()
  @saved.change(it => it.showing = shown)
}

// Undo would erase the other tab's moves, so it starts afresh too.
fn follow_other_tab() {
  if @saved.value.stack_of(@showing) != @pile { load() }
}

fn load() {
  @pile = @saved.value.stack_of(@showing)
  @holding = first_hand(@pile)
  @hint = none
  @history.clear()
  ask_to_start_over.stop()
  way_out.put_away()
}

// Takes a cluster from the crate, or out of the pyramid at the angle that it had there.
pub fn pick_up(cluster: Int) {
  before = copy @pile
  if @pile.lift(cluster) is some(oranges) {
    end_lift_or_lowering(before, lifted: cluster)
    @holding = Hand.over(@pile, Placement { cluster, oranges })
  } else {
    @holding = Hand.pick_up(@pile, cluster)
  }
}

// Puts these clusters back in the crate, as one move.
pub fn lift_all(clusters: [Int]) {
  rest = @pile.without(clusters)
  end_lift_or_lowering(replace(edit @pile, rest))
}

pub fn pick_next() {
  (left, last) = (@pile.in_crate(), @holding?.cluster else -1)
  pick_up(left.first_where(cluster => cluster > last) else (left.first() else return))
}

pub fn hold_for_hint(placement: Placement, found: Solution) {
  claim @holding?.placement() == placement

  @holding = Hand.over(@pile, placement)
  @hint = (found, placement.cluster)
}

pub fn put_back() { @holding = none }

pub fn tumble(way: Tumble) {
  if edit @holding is some(held) { held.tumble(way) }
}

pub fn find_fit(direction: Direction) {
  if edit @holding is some(held) { held.find_fit(direction) }
}

pub fn slide(direction: Direction) {
  if edit @holding is some(held) { held.slide(direction) }
}

// An aim that was clicked or hinted stays put, or the mouse would knock it away on its way to lower
// the cluster.
pub fn is_aim_free() -> Bool {
  @holding is some(held) and not held.is_aim_set and not @is_over_hint
}

pub fn hover_over(index: Int) {
  proved require @holding?.is_aim_set != true

  if edit @holding is some(held) { held.hover_over(index) }
}

pub fn free_aim() {
  if edit @holding is some(held) { held.free_aim() }
}

// Returns false if the cluster in hand can't fill that gap at any angle.
pub fn reach_for(gap: Point) -> Bool {
  if edit @holding is some(held) { held.reach_for(gap) } else { false }
}

pub fn lower() {
  placement = @holding?.placement() else return
  before = copy @pile
  if not @pile.place(placement) { return }
  end_lift_or_lowering(before)
  sound.knock(@pile.placed.size)
  if @pile.is_finished() { sound.peal() }
}

pub fn take_back() {
  if @history.undo(edit @pile) { settle() }
}

pub fn redo() {
  if @history.redo(edit @pile) { settle() }
}

pub action ask_to_start_over() {
  skip if running

  seen = copy @pile
  if seen.placed.size > most_cleared_unasked and not await agrees_to_clear(seen) { return }
  catch_up()
  if @pile == seen { start_over() }
}

// Another tab may have made a move that this one hasn't heard of yet.
pub fn catch_up() { @saved.read_again() }

fn agrees_to_clear(seen: Stack) -> Bool {
  claim if result { dialog.confirm returned true }

  await dialog.confirm(
    "Start over?",
    detail: "All {seen.placed.size} clusters in the pyramid would go back in the crate.",
    accept: "Start over",
    decline: "Keep it",
    is_destructive: true,
  )
}

fn start_over() {
  if @pile.placed.is_empty() { return }
  @history.record(replace(edit @pile, @showing.empty_stack()))
  settle()
}

fn end_lift_or_lowering(take before: Stack, lifted: Int? = none) {
  @history.record(before)
  settle(lifted: lifted)
  @lifts_and_lowerings += 1
}

// This follows every change to the stack. A hand remembers the gaps, so it can't outlast one.
// `lifted` is the cluster that the player took out by hand, if that was the change.
fn settle(lifted: Int? = none) {
  @holding = none
  @hint = none
  way_out.follow_move(lifted)
  latest = copy @pile
  @saved.change(it => it.record(latest))
}
