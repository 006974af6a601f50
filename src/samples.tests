// Random inputs that several modules' tests use.
import random
import ./geometry { Block, Cut, Point }

// Returns horizontal cuts in a square, in order of y and then x. No two of them meet.
pub fn scattered_cuts(edit rng: random.Rng, side: Int) -> List<Cut> {
  var cuts = List<Cut>()
  longest = rng.between(1, side)
  for y in 0..side {
    var x = rng.below(side)
    while x < side {
      end = x + 1 + rng.below(longest)
      cuts.push(Block { low: Point { x, y }, high: Point { x: end, y } })
      x = end + 1 + rng.below(longest)
    }
  }

  cuts
}
