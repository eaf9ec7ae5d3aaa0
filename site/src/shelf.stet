// The row of displays in the header, and the way on from one that's finished.
import icons { Icon }
import ./game
import ./picture/space
import ./rules/display { Display }
import ./rules/pyramid { Pyramid }

pub view Shelf() {
  <nav aria-label="Displays">
    for shown in Display.all { <Miniature shown={shown}/> }
  </nav>
}

view Miniature(shown: Display) {
  live is_finished = game.saved.value.has_finished(shown)
  live label = "{shown.title}, {shown.base.name}, {shown.size()} oranges"
    + (if @is_finished { ", finished" } else { "" })

  <button
    class="plain"
    class.finished={@is_finished}
    aria-label={@label}
    data-tip={@label}
    aria-current={shown == game.showing}
    disabled={not game.saved.value.is_open(shown)}
    on.click={game.open(shown)}
  >
    // It's seen from above, since from the side a square pyramid looks like a triangular one.
    <svg viewBox="-3.1 -5 6.2 5.6" aria-hidden="true">
      stand = Pyramid(shown.base, shown.layers)
      front = space.locate(stand, stand.corners(0)[0]).y
      for i, point in stand.positions key i {
        place = space.locate(stand, point)
        <circle cx={place.x} cy={front - place.y} r="0.5"/>
      }
    </svg>
    <span>"{shown.size()}"</span>
  </button>
}

pub view Finale() {
  <section class="finale" aria-label="Finished">
    <h2>"{game.showing.title} is finished!"</h2>
    if game.showing.next() is some(larger) {
      <button class="primary" autofocus on.click={game.open(larger)}>
        "Next: {larger.title}, {larger.size()} oranges"
        <Icon name={icons.arrow_right}/>
      </button>
    } else {
      <p>"That was the largest of all. Any display can be taken apart and built again."</p>
    }
  </section>
}
