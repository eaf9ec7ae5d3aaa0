import ../picture/variety { indexes_of }
import ./dead_ends { DeadEnd }

fn answered(take question: Inquiry) -> Inquiry {
  var looking = Escape(question.about, question.pins)
  looking.advance(5000)
  question.hear(looking, true)
  question
}

fn named_in(question: Inquiry?) -> List<Int> {
  if question?.answer is some(:lift(named, _)) { named } else { [] }
}

test "after any one named cluster is lifted, the rest are what a fresh search would name" {
  question = answered(Inquiry(DeadEnd.c.pile()))
  for cluster in 0..13 {
    rest = question.after_lifting(cluster)
    expect (rest is not none) == indexes_of([:clementine, :seville, :tarocco]).has(cluster)
    if rest is some(left) {
      expect named_in(left) == named_in(answered(Inquiry(question.about.without([cluster]))))
      expect left.on(question.about) is none and left.on(left.about) is not none
    }
  }
}

test "a search of another stack gives no answer" {
  var question = Inquiry(DeadEnd.a.pile()), looking = Escape(DeadEnd.b.pile(), [])
  looking.advance(5000)
  question.hear(looking, true)
  expect question.answer is :thinking
}
