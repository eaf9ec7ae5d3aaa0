// The canvas that shows the pyramid, and what a pointer does there. A click or a tap ends in
// release_pointer, where target_of says what it's on, and then `click` makes the move.
import browser
import icons { Icon }
import extra/gestures
import ./crate
import ./double_click
import ./game
import ./help { FirstSteps }
import ./notice { NoticeBoard }
import ./picture/arrow
import ./picture/lens { Dot }
import ./picture/pointing { Target }
import ./rules/hand { Direction }
import ./viewer
import ./way_out

const radians_per_pixel = 0.008

var pointers = gestures.Pointers.new()
var hovered = Target.nothing

// The cluster whose arrow the pointer went down on. A click may slip off it before it's let go.
var pressed: Int? = none

fn press_pointer(event: PointerEvent) {
  @pointers.press(event)
  @pressed = arrow_at(event)
}

fn release_pointer(event: PointerEvent) {
  is_click = @pointers.lift(event) and not double_click.is_rest()
  target = target_of(event, @pressed.take() else arrow_at(event))
  if is_click { click(target) } else if crate.is_carrying and target is :outline { game.lower() }

  @hovered = :nothing
}

// The cluster whose arrow is painted under the pointer.
fn arrow_at(event: PointerEvent) -> Int? {
  shown = try viewer.painted
  arrow.under(shown.arrows, place_of(event), event.touch)?.cluster
}

fn target_of(event: PointerEvent, on_arrow: Int?) -> Target {
  // The question keeps new pointers off the canvas, but not one that was already down on it.
  if game.ask_to_start_over.running { return :nothing }
  shown = viewer.painted else return :nothing
  heeded = unless_carrying(on_arrow)
  pointing.target(
    shown.lens,
    game.pile,
    game.holding,
    place_of(event),
    event.touch,
    on_arrow: heeded,
  )
}

// A cluster that's dragged from the crate can be aimed and dropped through an arrow.
fn unless_carrying(on_arrow: Int?) -> Int? {
  if crate.is_carrying { none } else { on_arrow }
}

fn place_of(event: PointerEvent) -> Dot { Dot { x: event.x, y: event.y } }

fn click(target: Target) {
  match target {
    // The answer may have gone since that arrow was painted or pressed.
    :arrow(cluster) | :arrow_in_outline(cluster) if not way_out.named.has(cluster) => {}
    :arrow(cluster) | :cluster(cluster) => game.pick_up(cluster)
    :arrow_in_outline(_) => game.put_back()
    :outline => game.lower()
    :gap(gap) => {
      if not game.reach_for(gap) {
        notice.say("This cluster can’t reach that gap at any angle.")
      }
    }
    :nothing => {}
  }
}

fn move_pointer(event: PointerEvent) {
  if @pointers.move(event) is some(drag) {
    viewer.orbit(drag.dx * radians_per_pixel, drag.dy * radians_per_pixel)
    @hovered = :nothing
  } else if @pointers.count() == 0 {
    crate.reach_stage()
    hover(event)
  }
}

fn hover(event: PointerEvent) {
  // The mouse never changes an aim that was set by a click.
  claim if (old game.holding)?.is_aim_set == true { identical(game.holding, old game.holding) }

  // Aiming at the gap behind an arrow would put the outline in the way of the click.
  on_arrow = arrow_at(event)
  if unless_carrying(on_arrow) is none and game.is_aim_free() and spot_at(event) is some(index) {
    game.hover_over(index)
  }

  // This comes last, since aiming may have brought the outline under the pointer.
  @hovered = target_of(event, on_arrow)
}

// Which of its spots the cluster in hand would take, if it followed the pointer.
fn spot_at(event: PointerEvent) -> Int? {
  shown = try viewer.painted
  pointing.spot_under(shown.lens, game.pile, try game.holding, place_of(event))
}

fn turn_wheel(event: PointerEvent) {
  if game.holding is none or event.ctrl or event.dy == 0.0 { return }
  event.prevent_default()
  roll(if event.dy > 0.0 { :forward } else { :backward })
}

// A trackpad sends dozens of events for one swipe, so most are ignored.
action roll(direction: Direction) {
  skip if running

  game.find_fit(direction)
  await sleep(220ms)
}

pub view Stage() {
  live buried = game.pile.buried_gaps().size
  live shape = "{game.pile.pyramid.base.name} pyramid of {game.pile.pyramid.layers} layers"

  <div class="stage">
    <canvas
      id="pyramid"
      role="img"
      aria-label="A {@shape}, with {game.pile.gaps().size.with_noun("gap", "gaps")}"
      on.mount={await viewer.keep_painted(element)}
      class.pointing={@hovered != :nothing}
      on.pointerdown={if event.button == 0 { press_pointer(event) }}
      on.pointermove={move_pointer(event)}
      on.pointerup={release_pointer(event)}
      on.wheel={turn_wheel(event)}
      on.pointercancel={@pointers.cancel(event)}
    ></canvas>
    if game.saved.value.earned == :counter and not viewer.is_exploded { <FirstSteps/> }
    <div class="explode" class.over-arrows={not way_out.named.is_empty()}>
      if @buried > 0 {
        <p id="buried">{@buried.with_noun("buried gap", "buried gaps")}</p>
      }
      <button aria-pressed={viewer.is_exploded} on.click={viewer.toggle_exploded()}>
        <Icon name={icons.layers}/>
        "Exploded view"
      </button>
    </div>
    <NoticeBoard/>
  </div>
}
