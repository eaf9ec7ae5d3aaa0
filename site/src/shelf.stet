// The row of displays in the header, and the way on from one that's finished.
import icons { Icon }
import ./game
import ./rules/display { Display }

pub view Shelf() {
  <nav aria-label="Displays">
    for shown in Display.all { <Miniature shown={shown}/> }
  </nav>
}

view Miniature(shown: Display) {
  live is_finished = game.saved.value.has_finished(shown)
  live label = "{shown.title}, {shown.size()} oranges{if @is_finished { ", finished" } else { "" }}"

  <button
    class="plain"
    class.finished={@is_finished}
    aria-label={@label}
    data-tip={@label}
    aria-current={shown == game.showing}
    disabled={not game.saved.value.is_open(shown)}
    on.click={game.open(shown)}
  >
    <svg viewBox="-3.1 -5 6.2 5.6" aria-hidden="true">
      for layer in 0..shown.layers {
        for place in 0..shown.layers - layer {
          <circle
            cx={F64(place) - F64(shown.layers - layer - 1) / 2.0}
            cy={-0.85 * F64(layer)}
            r="0.45"
          />
        }
      }
    </svg>
    <span>"{shown.size()}"</span>
  </button>
}

pub view Finale() {
  <section class="finale" aria-label="Finished">
    <h2>"{game.showing.title} is finished!"</h2>
    if game.showing.next() is some(larger) {
      <button class="primary" autofocus on.click={game.open(larger)}>
        "Next: {larger.title}, {larger.size()} oranges"
        <Icon name={icons.arrow_right}/>
      </button>
    } else {
      <p>"That was the largest of all. Any display can be taken apart and built again."</p>
    }
  </section>
}
