import ./samples { block }

// A post that two rails cross, and a cut that's clear of them all.
const post = block(1, 0, 1, 3)
const low_rail = block(0, 1, 2, 1)
const high_rail = block(0, 2, 2, 2)
const far = block(5, 0, 5, 1)

fn passes(choices: [(Cut, Cut?)]) -> Bool {
  proves_largest(choices.map(((made, rival)) => Choice { made, rival }), [
    post,
    low_rail,
    high_rail,
    far,
  ])
}

test "the largest set passes" {
  expect passes([(low_rail, post), (high_rail, none), (far, none)])
}

test "a choice that leaves a cut out doesn't pass" {
  expect not passes([(post, low_rail), (far, none)])
}

test "a rival that isn't met doesn't pass" {
  expect not passes([(post, low_rail), (far, high_rail)])
}

test "cuts that meet don't pass" {
  expect not passes([(post, low_rail), (high_rail, none), (far, none)])
}

test "a cut that wasn't found doesn't pass" {
  expect not passes([(low_rail, post), (high_rail, none), (far, none), (block(7, 0, 7, 1), none)])
}

test "a cut that's matched twice doesn't pass" {
  expect not passes([(low_rail, post), (high_rail, post), (far, none)])
}

test "a rival that wasn't found doesn't pass" {
  expect not passes([(low_rail, post), (high_rail, none), (far, block(4, 0, 6, 0))])
}

test "a wrong set doesn't pass just because it names as many cuts as were found" {
  expect not passes([(post, low_rail), (far, block(4, 0, 6, 0))])
  expect not passes([(low_rail, post), (high_rail, none), (block(7, 0, 7, 1), none)])
}
