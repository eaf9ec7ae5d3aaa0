// The canvas that shows the pyramid, and the camera that looks at it.
import browser
import icons { Icon }
import extra/gestures
import ./game
import ./picture/arrange
import ./picture/lens { Camera, Lens }
import ./picture/scene { Scene }
import ./picture/sketch { prepare }

const radians_per_pixel = 0.008

var camera = Camera {}
var is_exploded = false
var size = (800.0, 600.0)
var pointers = gestures.Pointers.new()

live view_lens = Lens(game.pile.pyramid, @camera, @size.0, @size.1)
live picture = arrange.scene_of(@view_lens, game.pile, game.holding)

pub fn toggle_exploded() {
  @is_exploded = not @is_exploded
  @camera.spread = if @is_exploded { 1.0 } else { 0.0 }
}

fn move_pointer(event: PointerEvent) {
  drag = @pointers.move(event) else return
  @camera.orbit(drag.dx * radians_per_pixel, drag.dy * radians_per_pixel)
}

fn keep_painted(canvas: HTMLCanvasElement) {
  var painted: Scene? = none
  loop {
    _ = await Window.next_frame()
    @size = (F64(canvas.client_width), F64(canvas.client_height))
    if painted == @picture { continue }
    scene.paint(prepare(canvas, @size.0, @size.1) else return, @picture)
    painted = @picture
  }
}

pub view Stage() {
  live shape = "{game.pile.pyramid.base.name} pyramid of {game.pile.pyramid.layers} layers"

  <div class="stage">
    <canvas
      id="pyramid"
      role="img"
      aria-label="A {@shape}, with {game.pile.gaps().size.with_noun("gap", "gaps")}"
      on.mount={await keep_painted(element)}
      on.pointerdown={@pointers.press(event)}
      on.pointermove={move_pointer(event)}
      on.pointerup={@pointers.lift(event)}
      on.pointercancel={@pointers.cancel(event)}
    ></canvas>
    <button class="explode" aria-pressed={@is_exploded} on.click={toggle_exploded()}>
      <Icon name={icons.layers}/>
      "Exploded view"
    </button>
  </div>
}
