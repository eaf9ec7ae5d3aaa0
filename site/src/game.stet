// The state of play.
import ./rules/display { Display }

pub var showing = Display.counter
pub var pile = Display.counter.empty_stack()
