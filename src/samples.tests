// Inputs that several modules' tests use.
import random
import ./geometry { Block, Cut, Point }

pub fn block(left: Int, bottom: Int, right: Int, top: Int) -> Block {
  Block { low: Point { x: left, y: bottom }, high: Point { x: right, y: top } }
}

// The side of a square to draw cuts in.
pub type Side = Int where 1 <= it <= 30

// Returns horizontal cuts in a square, in order of y and then x. No two of them meet.
pub fn scattered_cuts(edit rng: random.Rng, side: Int) -> List<Cut> {
  var cuts = List<Cut>()
  longest = rng.between(1, side)
  for y in 0..side {
    var x = rng.below(side)
    while x < side {
      end = x + 1 + rng.below(longest)
      cuts.push(block(x, y, end, y))
      x = end + 1 + rng.below(longest)
    }
  }

  cuts
}

// Returns horizontal cuts, and then vertical ones in the same square.
pub fn crossing_cuts(edit rng: random.Rng, side: Int) -> (List<Cut>, List<Cut>) {
  horizontals = scattered_cuts(edit rng, side)
  (horizontals, scattered_cuts(edit rng, side).map(cut => cut.transposed()))
}
