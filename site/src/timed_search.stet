// Runs a search a little in each frame, until it has an answer or its time is up. The verdict and
// the way out are both found like this.
import tab

pub type Status = looking | out_of_time | answered

pub type Deadline { at: MonotonicTime }

pub fn Deadline.has_passed(self) -> Bool { Clock.monotonic() >= @at }

var times_shown = 0

task count_showings {
  run while tab.visible

  @times_shown += 1
}

// `step` does one frame's work and puts the result on the board, and `status` reads the board. Once
// the time is up, Look longer sets that back to looking, and the search carries on for more time.
pub fn run(
  first_look: Duration,
  longer_look: Duration,
  step: fn(Deadline),
  status: fn() -> Status,
) {
  var deadline = Deadline { at: Clock.monotonic() + first_look }
  loop {
    step(deadline)
    match status() {
      :answered => return
      :looking => await wait_for_frame(edit deadline)
      :out_of_time => {
        await until status() is :looking
        deadline = Deadline { at: Clock.monotonic() + longer_look }
      }
    }
  }
}

// A hidden tab has no frames, so a search stands still there, and its clock has to as well.
fn wait_for_frame(edit deadline: Deadline) {
  (paused_at, times_before) = (Clock.monotonic(), @times_shown)
  _ = await Window.next_frame()
  if @times_shown != times_before { deadline.at += Clock.monotonic() - paused_at }
}
