// The canvas that shows the pyramid, and the camera that looks at it.
import browser
import icons { Icon }
import math { tau }
import extra/gestures
import widgets/toasts
import ./advice
import ./crate
import ./game
import ./help { FirstSteps }
import ./picture/arrange
import ./picture/lens { Camera, Dot, Lens }
import ./picture/motion { Motion, Setting, easing, smooth }
import ./picture/pointing { Target }
import ./picture/scene { Scene }
import ./picture/sketch { prepare }
import ./rules/hand { Direction }

const radians_per_pixel = 0.008

var camera = Camera {}
var is_exploded = false
var size = (800.0, 600.0)
var pointers = gestures.Pointers.new()
var hovered = Target.nothing

live view_lens = Lens(game.pile.pyramid, @camera, @size.0, @size.1)

live setting = Setting {
  pile: game.pile,
  holding: game.holding,
  is_hint: game.is_over_hint,
  unreachable: advice.unreachable_gaps,
}

pub fn toggle_exploded() { @is_exploded = not @is_exploded }

pub fn spin_table(radians: F64) { @camera.orbit(radians, 0.0) }

// A finished pyramid closes up to be admired.
task close_when_finished {
  run while game.pile.is_finished()

  @is_exploded = false
}

fn target_of(event: PointerEvent) -> Target {
  pointer = Dot { x: event.x, y: event.y }
  pointing.target(@view_lens, game.pile, game.holding, pointer, event.touch)
}

fn move_pointer(event: PointerEvent) {
  if @pointers.move(event) is some(drag) {
    @camera.orbit(drag.dx * radians_per_pixel, drag.dy * radians_per_pixel)
    @hovered = :nothing
  } else if @pointers.count() == 0 {
    hover(event)
  }
}

fn hover(event: PointerEvent) {
  if crate.dragged is some(cluster) and game.holding?.cluster != cluster { game.pick_up(cluster) }

  // A hinted cluster stays put, or the mouse would knock it away on the way to it.
  if game.holding is some(held) and not game.is_over_hint {
    under = pointing.spot_under(@view_lens, held, Dot { x: event.x, y: event.y })
    if under is some(index) { game.aim_at(index) }
  }

  @hovered = target_of(event)
}

fn release_pointer(event: PointerEvent) {
  is_tap = @pointers.lift(event)
  match target_of(event) {
    :ghost if is_tap or crate.dragged is not none => game.lower()
    :cluster(cluster) if is_tap => game.pick_up(cluster)
    :gap(gap) if is_tap => {
      if not game.reach_for(gap) {
        toasts.show("This cluster can’t reach that gap at any angle.")
      }
    }
    else => {}
  }

  @hovered = :nothing
}

fn turn_wheel(event: PointerEvent) {
  if game.holding is none or event.ctrl or event.dy == 0.0 { return }
  event.prevent_default()
  roll(if event.dy > 0.0 { :forward } else { :backward })
}

// A trackpad sends dozens of events for one swipe, so most are ignored.
action roll(direction: Direction) {
  skip if running

  game.find_fit(direction)
  await sleep(220ms)
}

fn keep_painted(canvas: HTMLCanvasElement) {
  var moment = Motion { setting: @setting }, painted: Scene? = none
  var last_frame = await Window.next_frame()
  loop {
    now = await Window.next_frame()

    // For someone who has asked for less motion, every animation is over in one frame.
    is_calm = Window.matches_media("(prefers-reduced-motion: reduce)")
    seconds = if is_calm { 60.0 } else { (now - last_frame) / 1000.0 }
    last_frame = now
    moment.advance(@setting, seconds)
    move_camera(seconds)
    @size = (F64(canvas.client_width), F64(canvas.client_height))

    // A cheer takes the turntable once round.
    spin = (tau * smooth(moment.cheered)) % tau
    spun = Lens(game.pile.pyramid, Camera { ..@camera, yaw: @camera.yaw + spin }, @size.0, @size.1)
    picture = arrange.scene_of(spun, moment)
    if painted == picture { continue }
    scene.paint(prepare(canvas, @size.0, @size.1) else return, picture)
    painted = picture
  }
}

fn move_camera(seconds: F64) {
  goal = if @is_exploded { 1.0 } else { 0.0 }
  left = goal - @camera.spread
  @camera.spread = if left.abs() < 0.001 {
    goal
  } else {
    @camera.spread + left * easing(0.7 * seconds)
  }
}

pub view Stage() {
  live buried = game.pile.buried_gaps().size
  live shape = "{game.pile.pyramid.base.name} pyramid of {game.pile.pyramid.layers} layers"

  <div class="stage">
    <canvas
      id="pyramid"
      role="img"
      aria-label="A {@shape}, with {game.pile.gaps().size.with_noun("gap", "gaps")}"
      on.mount={await keep_painted(element)}
      class.pointing={@hovered != :nothing}
      on.pointerdown={if event.button == 0 { @pointers.press(event) }}
      on.pointermove={move_pointer(event)}
      on.pointerup={release_pointer(event)}
      on.wheel={turn_wheel(event)}
      on.pointercancel={@pointers.cancel(event)}
    ></canvas>
    if game.saved.value.earned == :counter and not @is_exploded { <FirstSteps/> }
    <div class="explode">
      if @buried > 0 {
        <p id="buried">{@buried.with_noun("buried gap", "buried gaps")}</p>
      }
      <button aria-pressed={@is_exploded} on.click={toggle_exploded()}>
        <Icon name={icons.layers}/>
        "Exploded view"
      </button>
    </div>
  </div>
}
