// The buttons that tumble the cluster in hand, under a line that says how it would lie.
import icons { Icon }
import ./game
import ./picture/variety
import ./rules/hand { Hand, layers_of }

fn describe(held: Hand) -> Text {
  name = "The {variety.of(held.cluster).label} {held.form.noun}"
  spot = held.spot() else {
    if held.fitting_angles().is_empty() { return "{name} has no room at any angle." }
    return "{name} has no room at this angle. Keep tumbling, or try Next fit."
  }

  (lowest, highest) = layers_of(game.pile.pyramid, spot)
  match highest - lowest {
    0 => "{name} lies flat in layer {lowest + 1}."
    1 => "{name} leans through layers {lowest + 1} and {highest + 1}."
    else => "{name} leans through layers {lowest + 1} to {highest + 1}."
  }
}

live caption = if game.holding is some(held) {
  (if game.is_over_hint { "Hint: " } else { "" }) + describe(held)
} else if game.pile.placed.is_empty() {
  "Pick a cluster from the crate."
} else {
  "Pick a cluster from the crate, or lift one out of the pyramid."
}

pub view Tools() {
  live is_empty = game.holding is none
  live spot_count = game.holding?.spots.size else 0

  <section class="tools" aria-label="The cluster in hand">
    <p id="caption" role="status">{@caption}</p>
    <div class="buttons">
      <div class="group" role="group" aria-label="Tumble">
        <button disabled={@is_empty} on.click={game.tumble(:turn_left)}>
          <Icon name={icons.rotate_ccw}/>
          "Turn"
          <kbd aria-hidden="true">"R"</kbd>
        </button>
        <button disabled={@is_empty} on.click={game.tumble(:flip)}>
          <Icon name={icons.flip_vertical_2}/>
          "Flip"
          <kbd aria-hidden="true">"F"</kbd>
        </button>
        <button disabled={@is_empty} on.click={game.tumble(:tilt)}>
          <Icon name={icons.rotate_3d}/>
          "Tilt"
          <kbd aria-hidden="true">"T"</kbd>
        </button>
      </div>
      <div class="group" role="group" aria-label="Find room">
        <button
          disabled={game.holding?.next_fit(:forward) is none}
          on.click={game.find_fit(:forward)}
        >
          <Icon name={icons.refresh_cw}/>
          "Next fit"
          <kbd aria-hidden="true">"N"</kbd>
        </button>
        <button disabled={@spot_count < 2} on.click={game.slide(:forward)}>
          <Icon name={icons.move}/>
          "Slide"
          <kbd aria-hidden="true">"S"</kbd>
        </button>
      </div>
      <button class="primary" disabled={@spot_count == 0} on.click={game.lower()}>
        <Icon name={icons.arrow_down_to_line}/>
        "Lower in"
        <kbd aria-hidden="true">"↓"</kbd>
      </button>
    </div>
  </section>
}

pub view History() {
  <div class="history">
    <button disabled={not game.history.can_undo()} on.click={game.take_back()}>
      <Icon name={icons.undo_2}/>
      "Undo"
    </button>
    <button disabled={not game.history.can_redo()} on.click={game.redo()}>
      <Icon name={icons.redo_2}/>
      "Redo"
    </button>
    <button disabled={game.pile.placed.is_empty()} on.click={game.ask_to_start_over()}>
      "Start over"
    </button>
  </div>
}
