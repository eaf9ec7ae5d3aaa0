// The pyramids that the grocer asks for, from the smallest to the largest.
import json { Json }
import ./pyramid { Base, Pyramid }
import ./shape { Shape }
import ./stack { Stack }

pub table Display | title: Str         | base: Base  | layers: Int {
  counter         | "The counter"      | :triangular | 3
  basket          | "The basket"       | :square     | 3
  barrow          | "The barrow"       | :triangular | 4
  window          | "The shop window"  | :square     | 4
  stall           | "The market stall" | :triangular | 5
  harvest         | "The harvest fair" | :square     | 5
  orangery        | "The orangery"     | :triangular | 6
}

pub Display is Json

// These crates were chosen for having many solutions, so that a person can find one.
table crate(display: Display) -> List<Shape> {
  :counter  => [:row_3, :elbow_3, :pleat_4]
  :basket   => [:corner_4, :row_3, :pleat_4, :hook_3]
  :barrow   => [:pleat_5, :row_4, :hook_4, :elbow_3, :pleat_4]
  :window   => [:arch_5, :hook_5, :stairs_4, :pleat_5, :row_4, :arch_4, :elbow_3]
  :stall    => [:row_5, :corner_5, :pleat_5, :hook_5, :wave_4, :arch_4, :pleat_4, :elbow_3]
  :harvest  => [
    :corner_5, :stairs_5, :arch_5, :hook_5, :pleat_5, :row_4, :corner_4, :elbow_4, :stairs_4,
    :wave_4, :pleat_4, :row_3, :elbow_3,
  ]
  :orangery => [
    :wave_5, :row_5, :elbow_5, :corner_5, :hook_5, :pleat_5, :row_4, :hook_4, :arch_4, :wave_4,
    :pleat_4, :row_3, :elbow_3,
  ]
}

pub fn Display.empty_stack(self) -> Stack { Stack(Pyramid(@base, @layers), crate(self)) }

// Whether a stack has this display's pyramid and crate.
pub fn Display.owns(self, pile: Stack) -> Bool {
  pile.pyramid == Pyramid(@base, @layers) and pile.crate == crate(self)
}

pub fn Display.size(self) -> Int { Pyramid(@base, @layers).positions.size }

pub fn Display.next(self) -> Display? {
  claim (result is none) == (self == :orangery)
  claim if result is some(larger) { Int(larger) == Int(self) + 1 }

  Display.all.get(Int(self) + 1)
}

expect Display.all.map(display => display.size()) == [10, 14, 20, 30, 35, 55, 56]

test "a crate has just enough oranges for its pyramid" (display: Display) {
  expect crate(display).sum(form => form.pegs.size) == display.size()
}
