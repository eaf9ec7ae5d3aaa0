// The shapes that clusters come in. Every one is flat.

import ./lattice { Point }

// Stacked spheres have two kinds of flat plane. The axes of a square grid meet at 90°, and those
// of a honeycomb at 60°.
pub type Grid = square | honeycomb

// A place on a grid, as a number of steps on each of its axes.
pub type Peg = (Int, Int)

// A skewer runs from each peg to the next.
pub table Shape | noun: Str       | grid: Grid | pegs: List<Peg> {
  row_3         | "row"           | :square    | [(0, 0), (1, 0), (2, 0)]
  row_4         | "row"           | :square    | [(0, 0), (1, 0), (2, 0), (3, 0)]
  row_5         | "row"           | :square    | [(0, 0), (1, 0), (2, 0), (3, 0), (4, 0)]
  corner_4      | "corner"        | :square    | [(0, 0), (1, 0), (2, 0), (2, 1)]
  corner_5      | "corner"        | :square    | [(0, 0), (1, 0), (2, 0), (3, 0), (3, 1)]
  elbow_3       | "bend"          | :honeycomb | [(0, 0), (1, 0), (1, 1)]
  elbow_4       | "bend"          | :honeycomb | [(0, 0), (1, 0), (2, 0), (2, 1)]
  elbow_5       | "bend"          | :honeycomb | [(0, 0), (1, 0), (2, 0), (2, 1), (2, 2)]
  hook_3        | "hook"          | :honeycomb | [(0, 0), (1, 0), (0, 1)]
  hook_4        | "hook"          | :honeycomb | [(0, 0), (1, 0), (2, 0), (1, 1)]
  hook_5        | "hook"          | :honeycomb | [(0, 0), (1, 0), (2, 0), (3, 0), (2, 1)]
  arch_4        | "arch"          | :honeycomb | [(0, 0), (0, 1), (1, 1), (2, 0)]
  arch_5        | "arch"          | :square    | [(0, 0), (0, 1), (1, 1), (2, 1), (2, 0)]
  stairs_4      | "square zigzag" | :square    | [(0, 0), (1, 0), (1, 1), (2, 1)]
  stairs_5      | "square zigzag" | :square    | [(0, 0), (1, 0), (1, 1), (2, 1), (2, 2)]
  wave_4        | "wide zigzag"   | :honeycomb | [(0, 0), (1, 0), (1, 1), (2, 1)]
  wave_5        | "wide zigzag"   | :honeycomb | [(0, 0), (1, 0), (1, 1), (2, 1), (2, 2)]
  pleat_4       | "tight zigzag"  | :honeycomb | [(0, 0), (0, 1), (1, 0), (1, 1)]
  pleat_5       | "tight zigzag"  | :honeycomb | [(0, 0), (0, 1), (1, 0), (1, 1), (2, 0)]
}

claim every shape: Shape { 3 <= shape.pegs.size <= 5 }

// The dot product of the grid's axes, when each is a step between touching oranges.
pub table slant(grid: Grid) -> Int {
  :square    => 0
  :honeycomb => 1
}

// The squared distance between two pegs, in the lattice's units. It's the law of cosines.
pub fn Grid.squared_distance(self, a: Peg, b: Peg) -> Int {
  claim result == @dot(a, b, a, b) and result == @dot(b, a, b, a)

  (along, across) = (a.0 - b.0, a.1 - b.1)
  2 * (along * along + across * across + slant(self) * along * across)
}

// The dot product of the way from peg `a` to `b` with the way from `c` to `d`.
pub spec fn Grid.dot(self, a: Peg, b: Peg, c: Peg, d: Peg) -> Int {
  (first, second) = ((b.0 - a.0, b.1 - a.1), (d.0 - c.0, d.1 - c.1))
  2 * (first.0 * second.0 + first.1 * second.1)
    + if self == :honeycomb { first.0 * second.1 + first.1 * second.0 } else { 0 }
}

// Whether these oranges are as far apart as the shape's pegs, so it's neither bent nor stretched.
pub spec fn Shape.is_kept_by(self, oranges: [Point]) -> Bool {
  oranges.size == @pegs.size and every i in 0..oranges.size {
    every j in 0..oranges.size {
      oranges[i].to(oranges[j]).squared_length()
        == @grid.dot(@pegs[i], @pegs[j], @pegs[i], @pegs[j])
    }
  }
}

test "each orange of a shape touches the next, and none is repeated" (shape: Shape) {
  for i in 1..shape.pegs.size {
    expect shape.grid.squared_distance(shape.pegs[i - 1], shape.pegs[i]) == 2
    expect not shape.pegs[..i].has(shape.pegs[i])
  }
}
