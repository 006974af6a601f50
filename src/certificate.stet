// Checks that a choice of cuts can't be beaten, in O(n log n) time. The matching is the evidence.
import ./geometry { Cut, Point }
import ./matching { Choice }
import ./overlap

// The cuts that are made could all be made together, and no larger set of those found could be.
pub spec fn is_largest(choices: [Choice], found: [Cut]) -> Bool {
  can_make(choices.map(choice => choice.made), found) and every others: List<Cut> {
    if can_make(others, found) { others.size <= choices.size }
  }
}

// The cuts are among those found, and no two of them have a point in common.
pub spec fn can_make(cuts: [Cut], found: [Cut]) -> Bool {
  (every cut in cuts { found.has(cut) })
    and every point: Point { cuts.count(cut => cut.has(point)) <= 1 }
}

// The choices name every cut that was found, with no room for a repeat, and matched cuts meet.
pub spec fn is_matching(choices: [Choice], found: [Cut]) -> Bool {
  choices.size + choices.count(choice => choice.rival is not none) == found.size
    and (every cut in found {
      any choice in choices { offers(choice, cut) }
    })
    and every choice in choices { rival_meets(choice) }
}

// Every cut that was found has to be in some choice, and a choice's two cuts have to meet. Then any
// set of cuts that never meet has at most one from each choice.
pub fn proves_largest(choices: [Choice], found: [Cut]) -> Bool {
  claim if result { is_largest(choices, found) }
  claim if result { is_matching(choices, found) }

  if choices.size + choices.count(choice => choice.rival is not none) != found.size { return false }
  made = choices.map(choice => choice.made)
  found_set = Set.of(found)
  if not made.all(cut => found_set.has(cut)) or overlap.shared_point(made) is not none {
    return false
  }

  if not choices.all(choice => rival_meets(choice)) or not lists_all(choices, found) {
    return false
  }

  prove every others: List<Cut> {
    if can_make(others, found) { others.size <= choices.size }
  } by {
    one_from_each_choice(choices, others)
  }

  true
}

fn rival_meets(choice: Choice) -> Bool {
  choice.rival is not some(rival) or rival.meets(choice.made)
}

spec fn offers(choice: Choice, cut: Cut) -> Bool { choice.made == cut or choice.rival == cut }

fn lists_all(choices: [Choice], found: [Cut]) -> Bool {
  claim if result {
    every cut in found {
      any choice in choices { offers(choice, cut) }
    }
  }

  var listed = Set<Cut>()
  for choice in choices {
    invariant every cut in listed {
      any earlier in choices { offers(earlier, cut) }
    }

    listed.add(choice.made)
    if choice.rival is some(rival) { listed.add(rival) }
  }

  found.all(cut => listed.has(cut))
}

proof fn one_from_each_choice(choices: [Choice], cuts: [Cut]) {
  require every choice in choices { rival_meets(choice) }
  require every cut in cuts {
    any choice in choices { offers(choice, cut) }
  }

  require every point: Point { cuts.count(cut => cut.has(point)) <= 1 }
  claim cuts.size <= choices.size

  prove every i in 0..cuts.size {
    every j in 0..i { not cuts[i].meets(cuts[j]) }
  } by {
    spec point = Point {
      x: max(cuts[i].low.x, cuts[j].low.x),
      y: max(cuts[i].low.y, cuts[j].low.y),
    }

    prove cuts.count(cut => cut.has(point)) <= 1
  }

  pigeonhole_in_range(
    cuts,
    cut => choices.find_where(choice => offers(choice, cut)) else 0,
    0,
    choices.size,
  )
}
