// The camera, and the loop that keeps the canvas showing what it sees.
import browser
import math { tau }
import ./advice
import ./game
import ./picture/arrange
import ./picture/labels { Area }
import ./picture/lens { Camera, Lens }
import ./picture/motion { Motion, Setting, easing, smooth }
import ./picture/scene { Scene }
import ./picture/sketch { prepare }
import ./picture/wipes
import ./way_out

var camera = Camera {}
pub var is_exploded = false

// What's on the canvas now. The pointer goes by its lens, so that it picks what the player sees.
pub var painted: Scene? = none

live setting = Setting {
  pile: game.pile,
  holding: game.holding,
  is_hint: game.is_over_hint,
  unreachable: advice.unreachable_gaps,
  named: way_out.named,
}

pub fn orbit(right: F64, down: F64) { @camera.orbit(right, down) }

pub fn toggle_exploded() { @is_exploded = not @is_exploded }

// A finished pyramid closes up to be admired.
task close_when_finished {
  run while game.pile.is_finished()

  @is_exploded = false
}

task repaint_when_wiped {
  restart on wipes.count

  @painted = none
}

pub fn keep_painted(canvas: HTMLCanvasElement) {
  var moment = Motion { setting: @setting }
  var last_frame = await Window.next_frame()
  loop {
    now = await Window.next_frame()

    // For someone who has asked for less motion, every animation is over in one frame.
    is_calm = Window.matches_media("(prefers-reduced-motion: reduce)")
    seconds = if is_calm { 60.0 } else { (now - last_frame) / 1000.0 }
    last_frame = now
    moment.advance(@setting, seconds)
    spread_layers(seconds)
    paint(canvas, moment)
  }
}

fn spread_layers(seconds: F64) {
  goal = if @is_exploded { 1.0 } else { 0.0 }
  left = (goal - @camera.spread) * (1.0 - easing(0.7 * seconds))
  @camera.spread = if left.abs() < 0.001 { goal } else { goal - left }
}

fn paint(canvas: HTMLCanvasElement, moment: Motion) {
  (width, height) = (F64(canvas.client_width), F64(canvas.client_height))

  // A cheer takes the turntable once round.
  spun = Camera { ..@camera, yaw: @camera.yaw + (tau * smooth(moment.cheered)) % tau }
  lens = Lens(game.pile.pyramid, spun, width, height)
  picture = arrange.scene_of(lens, moment, buttons: [under_buttons()])
  if @painted == picture { return }
  scene.paint(prepare(canvas, width, height) else return, picture)
  @painted = picture
}

// Exploded view and the count of buried gaps lie over a corner of the canvas.
fn under_buttons() -> Area {
  buttons = document.element("div.explode")
  (left, top) = (F64(buttons.offset_left), F64(buttons.offset_top))
  Area {
    left,
    top,
    right: left + F64(buttons.offset_width),
    bottom: top + F64(buttons.offset_height),
  }
}
