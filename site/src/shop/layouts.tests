fn expect_apart_in_yard(seed: Int) {
  knobs = Ink.all.flat_map(ink => Layout.tangled.knobs(ink, seed).list())
  for later, knob in knobs {
    expect plan.yard.nearest(knob) == knob
    expect knobs[..later].all(other => (other - knob).length() >= 6)
  }
}

test "in 1,000 tangles, no two knobs are closer than 6" {
  for seed in 0..1000 { expect_apart_in_yard(seed) }
}

test "in a tangle from any seed, the knobs are in the yard, and no two are closer than 6" (
  seed: Int,
) {
  expect_apart_in_yard(seed)
}
