import widgets/dialog
import widgets/tooltips
import ./advice { Advice }
import ./crate { Crate }
import ./game
import ./help { Help }
import ./keys
import ./rules/escape
import ./rules/solution { Solution }
import ./shelf { Finale, Shelf }
import ./sound { SoundSwitch }
import ./stage { Stage }
import ./tools { History, Tools }

// Whatever asks for a hint, it comes from a full solution that contains the stack on the screen.
claim before game.hold_for_hint(placement, found) {
  Solution.hint returned some(placement) and found.recommends(game.pile, placement)
}

// Whatever starts over, four or more clusters go back in the crate only once the player has agreed
// to clear that very stack.
claim before game.start_over() {
  game.pile.placed.size <= 3 or any game.agrees_to_clear(asked) returned true { asked == game.pile }
}

// Whatever lifts several clusters at once, it leaves a stack that can be finished.
claim before game.lift_all(named) { escape.is_way_out(game.pile, [], named) }

view Page() {
  <main class="shop dark" on.keydown={keys.press(event)}>
    <header>
      <h1>"The Grocer’s " <em>"Orange Pyramid"</em></h1>
      <Shelf/>
      <SoundSwitch/>
      <Help/>
    </header>
    <Stage/>
    if game.pile.is_finished() { <Finale/> } else { <Tools/> }
    <aside>
      <hgroup>
        <h2>{game.showing.title}</h2>
        <p>"A {game.showing.base.name} pyramid of {game.showing.size()} oranges"</p>
      </hgroup>
      <Crate/>
      <Advice/>
      <History/>
    </aside>
    <dialog.ConfirmDialog/>
    <tooltips.Tooltips/>
  </main>
}
