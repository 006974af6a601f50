import graph
import random
import ./samples { Side }

type TinySide = Int where 1 <= it <= 5

fn never_meet(cuts: [Cut]) -> Bool { cuts.all(a => cuts.count(b => a.meets(b)) == 1) }

// Lists every pair that meets, for the library's own matching algorithm.
fn pairs_by_library(verticals: [Cut], horizontals: [Cut]) -> Int {
  var edges = List<(Int, Int)>()
  for i, vertical in verticals {
    for j, horizontal in horizontals {
      if vertical.meets(horizontal) { edges.push((i, verticals.size + j)) }
    }
  }

  network =
    graph.Network.undirected(verticals.size + horizontals.size, edges) else panic("bad edge")
  network.maximum_matching().count(partner => partner is not none) / 2
}

test "gives up one cut for each pair of a maximum matching" (seed: u32, side: Side) {
  var rng = random.new(seed)
  (horizontals, verticals) = samples.crossing_cuts(edit rng, side)
  choices = choose_cuts(verticals, horizontals)
  expect never_meet(choices.map(choice => choice.made))
  expect choices.size
    == verticals.size + horizontals.size - pairs_by_library(verticals, horizontals)
}

test "no other set is larger, or as large with more horizontal cuts" (seed: u32, side: TinySide) {
  var rng = random.new(seed)
  (horizontals, verticals) = samples.crossing_cuts(edit rng, side)
  var best = (0, 0)
  for subset in 0..(1 << verticals.size) {
    var kept = List<Cut>()
    for index, cut in verticals {
      if ((subset >> index) & 1) == 1 { kept.push(cut) }
    }

    clear = horizontals.count(cut => not kept.any(other => cut.meets(other)))
    if (kept.size + clear, clear) > best { best = (kept.size + clear, clear) }
  }

  choices = choose_cuts(verticals, horizontals)
  expect (choices.size, choices.count(choice => horizontals.has(choice.made))) == best
}

test "cuts of one direction are all made" {
  var rng = random.new(1)
  cuts = samples.scattered_cuts(edit rng, 9)
  expect choose_cuts([], cuts).size == cuts.size
  expect choose_cuts(cuts.map(cut => cut.transposed()), []).size == cuts.size
}
