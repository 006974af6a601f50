// Chooses the largest set of cuts that never meet.
//
// Only cuts of different directions can meet, so they form a bipartite graph. Of two cuts that are
// matched in it, at most one can be made. By König's theorem, a maximum matching costs no more than
// that: one cut of every pair can be made, along with all the cuts that have no partner.
import ./crossings { Crossings, Pool, Ranking }
import ./geometry { Cut }

// A cut to make, and the cut that it was matched with, which is given up for it.
pub data Choice { made: Cut, rival: Cut? }

pub fn Choice.transposed(self) -> Choice {
  Choice { made: @made.transposed(), rival: @rival?.transposed() }
}

// Only one of the largest sets has as many horizontal cuts as possible, and that's the one chosen.
// The vertical cuts have to be in order of x, and the horizontal ones in order of y.
pub fn choose_cuts(verticals: [Cut], horizontals: [Cut]) -> List<Choice> {
  (partners, paths) = maximum_matching(verticals, horizontals)
  var choices = List<Choice>(), is_matched = List.filled(horizontals.size, false)
  for index, vertical in verticals {
    if partners[index] is some(partner) {
      is_matched[partner] = true

      // The vertical cuts that a path reaches are in every largest set, and the rest needn't be.
      choices.push(
        if paths.reaches(index) {
          Choice { made: vertical, rival: horizontals[partner] }
        } else {
          Choice { made: horizontals[partner], rival: vertical }
        }
      )
    } else {
      choices.push(Choice { made: vertical, rival: none })
    }
  }

  for index, horizontal in horizontals {
    if not is_matched[index] { choices.push(Choice { made: horizontal, rival: none }) }
  }

  choices
}

// Returns each vertical cut's partner, and the paths that show that no more pairs can be made.
//
// This is the push-relabel method. On large maps of scattered holes it takes about ten rounds,
// where searching for one augmenting path after another takes hundreds.
fn maximum_matching(verticals: [Cut], horizontals: [Cut]) -> (List<Size?>, Paths) {
  from_verticals = Crossings.from_verticals(verticals, horizontals)
  from_horizontals = Crossings.from_horizontals(horizontals, verticals)
  var partners: List<Size?> = List.filled(verticals.size, none)
  loop {
    paths = Paths.of(partners, horizontals.size, from_verticals)
    if paths.open_ends.is_empty() { return (partners, paths) }
    compete(edit partners, paths, from_horizontals)
  }
}

// The alternating paths from the unmatched vertical cuts. Each step of one goes to a horizontal cut
// that's met, and on to its partner.
data Paths {
  // The fewest steps to each vertical cut. It's the number of those cuts if no path leads there.
  distances: List<Int>,
  // The unmatched horizontal cuts that a path leads to. The matching is maximum if there are none.
  open_ends: List<Size>,
}

fn Paths.reaches(self, vertical: Size) -> Bool { @distances[vertical] < @distances.size }

fn Paths.of(partners: [Size?], horizontal_count: Size, from_verticals: Crossings) -> Paths {
  var paths = Paths { distances: List.filled(partners.size, Int(partners.size)), open_ends: [] }
  var vertical_partners: List<Size?> = List.filled(horizontal_count, none), queue = Deque<Size>()
  for vertical, partner in partners {
    if partner is some(horizontal) {
      vertical_partners[horizontal] = vertical
    } else {
      paths.distances[vertical] = 0
      queue.push_back(vertical)
    }
  }

  var unvisited = Pool.of(from_verticals)
  while queue.pop_front() is some(vertical) {
    while unvisited.draw(vertical) is some(horizontal) {
      if vertical_partners[horizontal] is some(next) {
        paths.distances[next] = paths.distances[vertical] + 1
        queue.push_back(next)
      } else {
        paths.open_ends.push(horizontal)
      }
    }
  }

  paths
}

// Each open end takes the vertical cut that seems nearest to an unmatched one, and any partner that
// loses its place does the same in turn. The ranks never overestimate a distance, and each turn
// raises one, which is why the matching ends. They drift too low, so a round has only so many
// turns.
fn compete(edit partners: [Size?], paths: Paths, from_horizontals: Crossings) {
  var ranking = Ranking.of(from_horizontals, paths.distances), waiting = Deque<Size>()
  for horizontal in paths.open_ends.sorted() { waiting.push_back(horizontal) }
  for _ in 0..partners.size {
    horizontal = waiting.pop_front() else return
    vertical = ranking.lowest(horizontal, limit: partners.size) else continue
    ranking.raise(vertical)
    if replace(edit partners[vertical], horizontal) is some(displaced) {
      waiting.push_back(displaced)
    }
  }
}
