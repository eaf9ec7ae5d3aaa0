// After each move this searches for a way to finish, a little in each frame, and says what it
// found.
import icons { Icon }
import ./game
import ./rules/finding { Finding, are_crossed_rightly }
import ./rules/hand { layers_of }
import ./rules/lattice { Point }
import ./rules/search { Search, Verdict }
import ./rules/solution { Solution }
import ./timed_search { Deadline, Status }
import ./way_out

const first_look = 2s
const longer_look = 10s

// This much of the search takes a millisecond or two, which leaves time to draw the frame.
const effort_per_frame = 30_000

var latest: Finding? = none

live current = on_screen()
pub live verdict = @current.0
pub live unreachable_gaps = @current.1

// Someone who follows a hint keeps the solution that it came from, and needn't wait for another.
var last_found: Solution? = none

// A solution from elsewhere saves a search too, if it contains the stack on the screen.
pub fn offer(found: Solution) {
  if found.contains(game.pile) { @last_found = found }
}

pub fn on_screen() -> (Verdict, List<Point>) {
  // Whatever the search is doing, the verdict and the crosses are true of the stack on the screen.
  claim result.0.is_true_of(game.pile) and are_crossed_rightly(result.1, result.0, game.pile)

  if @latest is some(latest) { latest.on(game.pile) } else { (:checking, []) }
}

task check {
  restart on game.pile

  if @last_found is some(found) and Finding.recalled(found, game.pile) is some(known) {
    @latest = known
    return
  }

  if way_out.finding() is some(known) {
    @latest = known
    return
  }

  var looking = Search(game.pile)
  await timed_search.run(
    first_look,
    longer_look,
    deadline => look(edit looking, deadline),
    () => status_of(@verdict),
  )

  if @verdict is :can_finish(found) { @last_found = found }
}

fn look(edit looking: Search, deadline: Deadline) {
  looking.advance(effort_per_frame)
  @latest = Finding.so_far(looking, deadline.has_passed())
}

table status_of(said: Verdict) -> Status {
  :checking => :looking
  :unknown  => :out_of_time
  else      => :answered
}

fn look_longer() {
  if edit @latest is some(latest) { latest.look_longer() }
}

// The hint is for the cluster in hand, if there is one.
pub fn give_hint() {
  :can_finish(found) = @verdict else return
  cluster = game.holding?.cluster else (found.lowest_in_crate(game.pile) else return)
  if found.hint(game.pile, cluster) is some(hint) { game.hold_for_hint(hint, found) }
}

fn what_went_wrong() -> Text {
  if @unreachable_gaps.is_empty() { return "Undo a move, or lift a cluster out." }
  gaps = @unreachable_gaps.size.with_noun("gap", "gaps")
  "Nothing in the crate can reach {gaps}, crossed in red. Undo a move, or lift a cluster out."
}

fn praise() -> Text {
  leaning = game.pile.placed.count((_, oranges) => {
    (lowest, highest) = layers_of(game.pile.pyramid, oranges)
    lowest < highest
  })

  "All {game.pile.crate.size} clusters are flat, and you leaned {leaning} of them through the layers."
}

pub view Advice() {
  live left = game.pile.in_crate().size

  <section
    class="advice"
    class.good={@verdict is :can_finish(_)}
    class.bad={@verdict is :cannot_finish}
    class.asked={way_out.answer is not none}
    aria-label="The grocer’s advice"
    tabindex="-1"
  >
    <div role="status">
      match @verdict {
        :checking => {
          <h3><span class="spinner"></span>"Let me think…"</h3>
          <p>"I’m looking for a way to fit the rest."</p>
        }
        :can_finish(_) if @left == 0 => {
          <h3><Icon name={icons.check}/>"Not a gap left."</h3>
          <p>{praise()}</p>
        }
        :can_finish(_) => {
          <h3><Icon name={icons.check}/>"This can be finished."</h3>
          if @left == 1 {
            <p>"The last cluster fits."</p>
          } else {
            <p>"There’s a way to fit the {@left} clusters that are left."</p>
          }
        }
        :cannot_finish => {
          <h3><Icon name={icons.x}/>"This can’t be finished."</h3>
          if way_out.answer is some(said) {
            <way_out.Reply said={said}/>
          } else {
            <p>{what_went_wrong()}</p>
          }
        }
        :unknown => {
          <h3><Icon name={icons.hourglass}/>"I don’t know."</h3>
          <p>"I ran out of time before I found a way, or ruled one out."</p>
        }
      }
    </div>
    <div class="buttons">
      <button disabled={@left == 0 or @verdict is not :can_finish(_)} on.click={give_hint()}>
        <Icon name={icons.lightbulb}/>
        "Hint"
      </button>
      if @verdict is :cannot_finish { <way_out.Buttons/> }
      if @verdict is :unknown { <button on.click={look_longer()}>"Look longer"</button> }
    </div>
    if way_out.answer is not none { <way_out.Pins/> }
  </section>
}
