// How to play: a few lines beside the first pyramid, and the rest in a dialog.
import icons { Icon }
import widgets/dialog
import widgets/shortcuts
import ./keys

var is_open = false

pub fn open() { @is_open = true }

pub view FirstSteps() {
  <div class="first-steps">
    <strong>"Fit every cluster in. Some will have to lean!"</strong>
    <span>"Click a gap to aim at it, and the dashed outline to lower the cluster in."</span>
    <span class="wide-only">"Drag to look around."</span>
  </div>
}

pub view Help() {
  <button class="icon" aria-label="How to play" data-tip="How to play" on.click={open()}>
    <Icon name={icons.circle_question_mark}/>
  </button>
  if @is_open {
    <dialog.Dialog class="help" aria-label="How to play" on.close={@is_open = false}>
      <div class="top">
        <h2>"How to play"</h2>
        <button on.click={@is_open = false}>"Close"</button>
      </div>
      <p>
        "Fit every cluster into the pyramid, with one orange in each position. The clusters are flat "
        "and never bend, but stacked oranges have sloping planes as well as level ones, so a flat "
        "cluster can lean through several layers."
      </p>
      <ul>
        <li><b>"Pick"</b>" a cluster from the crate, or lift one out of the pyramid."</li>
        <li>
          <b>"Tumble"</b>" it. Turn and Flip keep it in its plane, and Tilt takes it to another. "
          "Next fit, or the mouse wheel, skips to an angle that has room."
        </li>
        <li>
          <b>"Aim"</b>" by hovering, or with Slide. Click or tap a gap, and the cluster tumbles to "
          "reach it. It then stays there, until you tumble it, slide it or click another gap."
        </li>
        <li>
          <b>"Lower"</b>" it in by clicking its outline. The grocer will hold it steady, even if "
          "there’s nothing under it yet."
        </li>
        <li>
          <b>"Look"</b>" from another side by dragging. The exploded view draws the layers apart, "
          "and marks buried gaps in blue."
        </li>
        <li>
          <b>"Way out"</b>" is offered when a stack can’t be finished. The grocer names the fewest "
          "clusters to lift, and marks their oranges with arrows. Lift them takes them all out, or "
          "you can lift them one by one. Pin one that you want to keep, and he’ll answer again. Press "
          "Way out again to put his answer away."
        </li>
        <li>
          <b>"Click or tap an arrow"</b>" to lift the cluster that it marks, even a hidden one. If "
          "it’s inside the dashed outline, the first click puts the cluster in hand back in the crate."
        </li>
      </ul>
      <shortcuts.Sheet class="keys" commands={keys.commands}/>
    </dialog.Dialog>
  }
}
