// The crate, which has a button for each cluster.
import browser
import icons { Icon }
import ./game
import ./picture/bunch
import ./picture/lens { Camera }
import ./picture/sketch { prepare }
import ./picture/variety
import ./picture/wipes
import ./rules/shape { Shape }
import ./way_out

const portrait_width = 160.0
const portrait_height = 96.0

// A mouse is pressed on a cluster, and then carries it over the stage until it's let go.
type Drag = pressed(cluster: Int) | carrying

var drag: Drag? = none
pub live is_carrying = @drag is some(:carrying)

// The cluster is picked up just once, so that the keys can still lower it or put it back. One
// that was in hand already keeps its angle, and follows the mouse.
pub fn reach_stage() {
  some(:pressed(cluster)) = @drag else return
  @drag = :carrying
  if game.holding?.cluster == cluster { game.free_aim() } else { game.pick_up(cluster) }
}

// Another display has another crate, so opening one ends a drag too.
task end_drags {
  restart on game.showing

  loop {
    @drag = none
    await Window.wait_for(["blur", "pointercancel", "pointerup"])
  }
}

fn keep_painted(canvas: HTMLCanvasElement, cluster: Int, form: Shape) {
  loop {
    paint_portrait(canvas, cluster, form)
    wipes_so_far = wipes.count
    await until wipes.count != wipes_so_far
  }
}

fn paint_portrait(canvas: HTMLCanvasElement, cluster: Int, form: Shape) {
  pen = prepare(canvas, portrait_width, portrait_height) else return
  bunch.portrait(cluster, form, portrait_width, portrait_height).paint(pen, Camera {})
}

pub view Crate() {
  <section class="crate" aria-label="The crate">
    <ul
      key={game.showing}
      class.roomy={game.pile.crate.size <= 5}
      class.crowded={game.pile.crate.size > 9 and way_out.answer is not none}
    >
      for cluster, form in game.pile.crate key cluster {
        <li><Cluster cluster={cluster} form={form}/></li>
      }
    </ul>
  </section>
}

view Cluster(cluster: Int, form: Shape) {
  live name = variety.of(cluster).label
  live is_held = game.holding?.cluster == cluster
  live is_placed = game.pile.placed.has(cluster)
  live is_named = way_out.named.has(cluster)
  live is_pinned = way_out.pins.has(cluster)

  <button
    class="plain"
    class.placed={@is_placed}
    class.named={@is_named}
    class.pinned={@is_pinned}
    aria-label="{@name} {form.noun} of {form.pegs.size}{if @is_placed { ", in the pyramid" } else { "" }}"
    aria-description={if @is_named { "To lift" } else if @is_pinned { "Pinned" } else { none }}
    aria-pressed={@is_held}
    on.pointerdown={if event.button == 0 and not event.touch { @drag = :pressed(cluster) }}
    on.click={if @is_held { game.put_back() } else { game.pick_up(cluster) }}
  >
    <canvas aria-hidden="true" on.mount={await keep_painted(element, cluster, form)}></canvas>
    <span>{@name}</span>
    if @is_named or @is_pinned {
      <i class="mark">
        <Icon name={if @is_named { icons.arrow_big_up } else { icons.pin }}/>
      </i>
    }
  </button>
}
