// Chooses the largest set of cuts that never meet.
//
// Only cuts of different directions can meet, so they form a bipartite graph. Of two cuts that are
// matched in it, at most one can be made. By König's theorem, a maximum matching costs no more than
// that: one cut of every pair can be made, along with all the cuts that have no partner.
import ./crossings { Crossings, Pool }
import ./geometry { Cut }

// A cut to make, and the cut that it was matched with, which is given up for it.
pub data Choice { made: Cut, rival: Cut? }

pub fn Choice.transposed(self) -> Choice {
  Choice { made: @made.transposed(), rival: @rival?.transposed() }
}

// Only one of the largest sets has as many horizontal cuts as possible, and that's the one chosen.
// The horizontal cuts have to be in order of y.
pub fn choose_cuts(verticals: [Cut], horizontals: [Cut]) -> List<Choice> {
  matching = maximum_matching(verticals, horizontals)
  var choices = List<Choice>()
  for index, horizontal in horizontals {
    choices.push(match matching.partners[index] {
      none => Choice { made: horizontal, rival: none }
      some(partner) if matching.is_reached[index] => Choice {
        made: verticals[partner],
        rival: horizontal,
      }
      some(partner) => Choice { made: horizontal, rival: verticals[partner] }
    })
  }

  for index in matching.unmatched { choices.push(Choice { made: verticals[index], rival: none }) }
  choices
}

data Matching {
  partners: List<Size?>,  // For each horizontal cut, the vertical one that it's matched with.
  unmatched: List<Size>,  // The vertical cuts that have no partner.
  // For each horizontal cut, whether an alternating path leads to it from one of those.
  is_reached: List<Bool>,
}

// This is Pothen and Fan's algorithm. Each round looks for augmenting paths from all the unmatched
// vertical cuts, and visits no cut twice, so it takes O(n log n) time.
fn maximum_matching(verticals: [Cut], horizontals: [Cut]) -> Matching {
  crossings = Crossings.from_verticals(verticals, horizontals)
  var partners: List<Size?> = List.filled(horizontals.size, none)
  var unmatched = List.filled_by(verticals.size, index => Size(index))
  var free = Pool.of(crossings)
  loop {
    var unvisited = Pool.of(crossings), stuck = List<Size>()
    for start in unmatched {
      if not augment(edit partners, start, edit free, edit unvisited) { stuck.push(start) }
    }

    if stuck.size == unmatched.size {
      return Matching { partners, unmatched, is_reached: unvisited.is_drawn }
    }

    unmatched = stuck
  }
}

// A vertical cut on a search's path, and the horizontal cut that it would take from the next one.
data Step { vertical: Size, wanted: Size }

// Searches depth first for a way to give `start` a partner, by moving other vertical cuts to new
// partners. Returns whether it found one.
fn augment(edit partners: [Size?], start: Size, edit free: Pool, edit unvisited: Pool) -> Bool {
  var path = List<Step>(), vertical = start
  loop {
    if free.draw(vertical) is some(last) {
      partners[last] = vertical
      for step in path { partners[step.wanted] = step.vertical }
      return true
    }

    if unvisited.draw(vertical) is some(wanted) {
      path.push(Step { vertical, wanted })
      vertical = partners[wanted] else panic("a cut that isn't free has a partner")
    } else {
      step = path.pop() else return false
      vertical = step.vertical
    }
  }
}
