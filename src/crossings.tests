import random
import ./samples { Side }

test "a pool hands out just the cuts that a vertical one meets, once each" (seed: u32, side: Side) {
  var rng = random.new(seed)
  (horizontals, verticals) = samples.crossing_cuts(edit rng, side)
  crossings = Crossings.from_verticals(verticals, horizontals)
  var pool = Pool.of(crossings), left = Set.of(List.filled_by(horizontals.size, i => i))
  for _ in 0..2 * horizontals.size {
    vertical = rng.below(verticals.size)
    match pool.draw(vertical) {
      some(drawn) => {
        expect left.has(drawn) and horizontals[drawn].meets(verticals[vertical])
        _ = left.swap_remove(drawn)
      }
      none => expect not left.any(index => horizontals[index].meets(verticals[vertical]))
    }
  }
}

test "a ranking finds the lowest cut that a horizontal one meets" (seed: u32, side: Side) {
  var rng = random.new(seed)
  (horizontals, verticals) = samples.crossing_cuts(edit rng, side)
  crossings = Crossings.from_horizontals(horizontals, verticals)
  var ranking = Ranking.of(crossings, verticals.map(_ => rng.below(4)))
  for _ in 0..4 * verticals.size {
    source = rng.below(horizontals.size)
    var met = List<Int>()
    for index, cut in verticals {
      if cut.meets(horizontals[source]) { met.push(ranking.ranks[index]) }
    }

    match ranking.lowest(source, 5) {
      some(target) => {
        expect verticals[target].meets(horizontals[source])
        expect ranking.ranks[target] < 5 and met.min() == ranking.ranks[target]
        ranking.raise(target)
      }
      none => expect met.all(rank => rank >= 5)
    }
  }
}
