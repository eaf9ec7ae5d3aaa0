// Once a click or a tap has lifted, lowered or closed something, something else is under the
// pointer. This keeps the rest of a double click from acting on that.
import browser
import ./game

const double_click_time = 400ms

// A click that's more pixels than this from the last is a new one, however soon it comes.
const widest_shift = 40.0

// What a click can close: a notice, the question or How to play. The browser counts a click beside
// a dialog as on it.
const closable = "dialog, .notices"

data Click { x: F64, y: F64, button: Element? }

var latest: Click? = none
var first_half: Click? = none

// These hear each event before any control does.
task listen {
  document.on_pointerup(event => hear_release(event), capture: true)
  document.on_click(event => hear_click(event), capture: true)
  document.on_keydown(event => hear_key(event), capture: true)
}

task hear_moves {
  restart on game.lifts_and_lowerings

  drop_rest()
}

fn hear_release(event: MouseEvent) {
  @latest = click_of(event)
  if not is_rest() { @first_half = none }
}

// This is where the rest is kept from the buttons. Another press of the very same one still counts,
// as it does to put back a lifted cluster.
fn hear_click(event: MouseEvent) {
  click = click_of(event)
  if follows_first_half(click) and click.button != @first_half?.button {
    event.stop_propagation()
  } else if event.target_element?.closest(closable) is not none {
    drop_rest()
  }
}

fn hear_key(event: KeyboardEvent) {
  if event.repeat { return }
  @latest = none
  @first_half = none
}

// The latest click has lifted, lowered or closed something. If a key did that, there's no such
// click.
action drop_rest() {
  restart if running

  @first_half = @latest
  await sleep(double_click_time)
  @first_half = none
}

// Whether the pointer that has just been let go made the rest of such a double click. The canvas
// has to ask, since it acts when a pointer is let go, and needs to hear of every release.
pub fn is_rest() -> Bool { @latest is some(latest) and follows_first_half(latest) }

fn follows_first_half(click: Click) -> Bool {
  @first_half is some(first) and (click.x - first.x).hypot(click.y - first.y) <= widest_shift
}

fn click_of(event: MouseEvent) -> Click {
  Click { x: event.client_x, y: event.client_y, button: event.target_element?.closest("button") }
}
