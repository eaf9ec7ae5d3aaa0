// The keyboard's shortcuts. One list feeds both the keys and the help.
import widgets/shortcuts { Command }
import ./advice
import ./game
import ./help
import ./viewer
import ./way_out

pub type Action =
  | next_cluster
  | turn_left
  | turn_right
  | flip
  | tilt
  | next_fit
  | previous_fit
  | slide
  | lower
  | put_back
  | look_left
  | look_right
  | look_higher
  | look_lower
  | explode
  | hint
  | way_out
  | undo
  | redo
  | help

pub live commands: List<Command<Action>> = [
  Command { id: :next_cluster, label: "Pick the next cluster", keys: "c" },
  Command { id: :turn_left, label: "Turn", keys: "r" },
  Command { id: :turn_right, label: "Turn the other way", keys: "shift+r" },
  Command { id: :flip, label: "Flip", keys: "f" },
  Command { id: :tilt, label: "Tilt", keys: "t" },
  Command { id: :next_fit, label: "Next fit", keys: "n" },
  Command { id: :previous_fit, label: "Previous fit", keys: "shift+n" },
  Command { id: :slide, label: "Slide", keys: "s" },
  Command { id: :lower, label: "Lower in", keys: "down" },
  Command { id: :put_back, label: "Put it back", keys: "escape" },
  Command { id: :look_left, label: "Spin the table left", keys: "left" },
  Command { id: :look_right, label: "Spin the table right", keys: "right" },
  Command { id: :look_higher, label: "Look from higher", keys: "shift+up" },
  Command { id: :look_lower, label: "Look from lower", keys: "shift+down" },
  Command { id: :explode, label: "Exploded view", keys: "e" },
  Command { id: :hint, label: "Hint", keys: "h" },
  Command { id: :way_out, label: "Way out", keys: "w" },
  Command { id: :undo, label: "Undo", keys: "mod+z" },
  Command { id: :redo, label: "Redo", keys: "mod+shift+z" },
  Command { id: :help, label: "How to play", keys: "?" },
]

var listener = shortcuts.Listener()

pub fn press(event: KeyEvent) {
  chosen = @listener.press(event, @commands) else return
  match chosen {
    :next_cluster => game.pick_next()
    :turn_left => game.tumble(:turn_left)
    :turn_right => game.tumble(:turn_right)
    :flip => game.tumble(:flip)
    :tilt => game.tumble(:tilt)
    :next_fit => game.find_fit(:forward)
    :previous_fit => game.find_fit(:backward)
    :slide => game.slide(:forward)
    :lower => game.lower()
    // An Escape that closed a dialog repeats here if it's held down.
    :put_back => if not event.repeat { game.put_back() }
    :look_left => viewer.orbit(-0.15, 0.0)
    :look_right => viewer.orbit(0.15, 0.0)
    :look_higher => viewer.orbit(0.0, 0.15)
    :look_lower => viewer.orbit(0.0, -0.15)
    :explode => viewer.toggle_exploded()
    :hint => advice.give_hint()
    :way_out => if not event.repeat { way_out.toggle() }
    :undo => game.take_back()
    :redo => game.redo()
    :help => help.open()
  }
}
