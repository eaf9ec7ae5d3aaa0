// At a dead end, the grocer can be asked which clusters to lift. He searches a little in each
// frame.
import icons { Icon }
import ./advice
import ./game
import ./picture/variety
import ./rules/escape { Answer, Escape }
import ./rules/finding { Finding }
import ./rules/inquiry { Inquiry }
import ./timed_search { Deadline, Status }

const time_for_answer = 10s

// This much of the search takes a few milliseconds, which leaves time to draw the frame.
const turns_per_frame = 8

var asked: Inquiry? = none

live current = on_screen()
pub live answer = @current.map(it => it.0)
pub live pins = @current.map(it => it.1) else []
pub live named: List<Int> = if @answer is some(:lift(named, _)) { named } else { [] }

// The page's tests check this after every event, so no answer waits for its stack to come back.
tested claim if @asked is some(asked) { asked.about == game.pile }

fn on_screen() -> (Answer, List<Int>)? {
  // Whatever the search is doing, the answer is true of the stack and the pins on the screen.
  claim if result is some((answer, pins)) { answer.is_true_of(game.pile, pins) }

  (try @asked).on(game.pile)
}

pub fn toggle() {
  if @asked is not none {
    put_away()
  } else if advice.on_screen().0 is :cannot_finish {
    @asked = Inquiry(game.pile)
    think()
  }
}

pub fn put_away() {
  @asked = none
  think.stop()
}

// Every change to the stack ends the question, unless it only lifted one of the named clusters.
pub fn follow_move(lifted: Int?) {
  question = @asked else return
  if question.answer is :lift(_, found) { advice.offer(found) }
  put_away()
  if lifted is some(cluster) { @asked = question.after_lifting(cluster) }
}

// While there's a question, its stack is known to be a dead end.
pub fn finding() -> Finding? { Finding.of_dead_end((try @asked).about) }

fn lift_them() {
  game.catch_up()
  if on_screen() is some((:lift(named, _), _)) { game.lift_all(named) }
}

fn toggle_pin(cluster: Int) {
  if edit @asked is some(asked) and asked.toggle_pin(cluster) { think() }
}

action think() {
  restart if running

  question = @asked else return
  var looking = Escape(question.about, question.pins)
  await timed_search.run(
    time_for_answer,
    time_for_answer,
    deadline => look(edit looking, deadline),
    () => status_of(@answer),
  )
}

fn look(edit looking: Escape, deadline: Deadline) {
  looking.advance(turns_per_frame)
  if edit @asked is some(asked) { asked.hear(looking, deadline.has_passed()) }
}

table status_of(said: Answer?) -> Status {
  some(:thinking) => :looking
  some(:unknown)  => :out_of_time
  else            => :answered
}

fn look_longer() {
  if edit @asked is some(asked) { asked.look_longer() }
}

table why_not(pin_count: Int) -> Text {
  1    => "No solution has the pinned cluster where it is."
  2    => "No solution has both pinned clusters where they are."
  else => "No solution has all {pin_count} pinned clusters where they are."
}

fn what_to_lift(named: [Int]) -> Text {
  var names = named.map(cluster => Text(variety.of(cluster).label))
  last = names.pop() else panic("a dead end needs something lifted")
  listed = if names.is_empty() { last } else { "{names.join(", ")} and {last}" }
  "Lift {named.size.with_noun("cluster", "clusters")}: the {listed}."
}

pub view Reply(said: Answer) {
  <p>
    match said {
      :thinking => {
        <span class="spinner"></span>
        "I’m thinking which to lift…"
      }
      :lift(named, _) => "{what_to_lift(named)}"
      :pins_forbid => "{why_not(@pins.size)}"
      :unknown => "I don’t know which to lift. I ran out of time."
    }
  </p>
}

pub view Buttons() {
  <button class="ask" aria-pressed={@answer is not none} on.click={toggle()}>"Way out"</button>
  if @answer is some(:lift(_, _)) {
    <button class="primary" on.click={lift_them()}>"Lift them"</button>
  }
  if @answer is some(:unknown) { <button on.click={look_longer()}>"Look longer"</button> }
}

// The list is there while he thinks too, so that it can keep the focus, and the board its size.
pub view Pins() {
  <ul class="pins" aria-label="Clusters to pin" tabindex="-1">
    for cluster in @pins + @named {
      is_pinned = @pins.has(cluster)
      <li>
        <button class.pinned={is_pinned} on.click={toggle_pin(cluster)}>
          if is_pinned { <Icon name={icons.pin}/> }
          "{if is_pinned { "Unpin" } else { "Pin" }} {variety.of(cluster).label}"
        </button>
      </li>
    }
  </ul>
}
