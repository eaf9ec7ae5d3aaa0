// A question about the way out of one dead end, and the answer so far. It says nothing of any
// other stack.
import ./escape { Answer, Escape }
import ./stack { Stack }

pub type Inquiry {
  pub readonly about: Stack,
  pub readonly pins: List<Int>,
  pub readonly answer: Answer,
}
  claim @about.is_dead_end()
  claim @answer.is_true_of(@about, @pins)

pub fn Inquiry.new(about: Stack) -> Inquiry {
  proved require about.is_dead_end()

  Inquiry { about, pins: [], answer: :thinking }
}

// Takes the answer of a search, if that was for this very question.
pub fn Inquiry.hear(edit self, looking: Escape, is_out_of_time: Bool) {
  if looking.start != @about or looking.pins != @pins { return }
  heard = looking.answer(is_out_of_time)
  proof escape.is_true_of_equal(heard, looking.start, @about, @pins)
  @answer = heard
}

pub fn Inquiry.look_longer(edit self) {
  if @answer is :unknown { @answer = :thinking }
}

// Pins a named cluster, or takes a pin off. Either way, he has to answer again.
pub fn Inquiry.toggle_pin(edit self, cluster: Int) -> Bool {
  spec is_named = old @answer is :lift(named, _) and named.has(cluster)
  claim result == (is_named or (old @pins).has(cluster))
  claim every other: Int {
    @pins.has(other) == ((old @pins).has(other) != (result and other == cluster))
  }

  claim if result { @answer is :thinking } else { identical(self, old self) }

  if @pins.has(cluster) {
    @pins.retain(pin => pin != cluster)
  } else if @answer is :lift(named, _) and named.has(cluster) {
    @pins.push(cluster)
  } else {
    return false
  }

  @answer = :thinking
  true
}

// With one named cluster out, the others are the best way out of what's left. There's no question
// left once the last is out, or a cluster that wasn't named.
pub fn Inquiry.after_lifting(self, cluster: Int) -> Inquiry? {
  claim (result is not none)
    == (@answer is :lift(named, _) and named.has(cluster) and named.size > 1)

  :lift(named, found) = @answer else return none
  at = try named.find(cluster)
  (rest, others) = (@about.without([cluster]), named[..at] + named[at + 1..])
  if others.is_empty() { return none }
  proof escape.the_rest_are_best(@about, @pins, named, found, at, rest, others)
  Inquiry { about: rest, pins: @pins, answer: :lift(others, found) }
}

// The answer for this stack, and the pins that it goes by.
pub fn Inquiry.on(self, pile: Stack) -> (Answer, List<Int>)? {
  claim (result is not none) == (pile == @about)
  claim if result is some((answer, pins)) { pins == @pins and answer.is_true_of(pile, pins) }

  proof escape.is_true_of_equal(@answer, @about, pile, @pins)
  if pile == @about { (@answer, @pins) } else { none }
}
