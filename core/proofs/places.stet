// Lemmas for the proofs in cycles.stet, which show that numbering the places follows their rule.

part of cycles

// The number of an offset's place, counting from the window's first step.
spec fn place_of(offset: Int, window: Window, steps_per_cycle: Int) -> Int {
  if not window.is_valid() or steps_per_cycle <= 0 { return 0 }
  (offset.floor_div(window.step) + spans.anchor_step(window)).floor_mod(steps_per_cycle)
}

spec fn values_at(
  place: Int,
  samples: [Sample],
  at: Int,
  window: Window,
  steps_per_cycle: Int,
) -> [F64] {
  samples
    .filter(sample => place_of(sample.at - at, window, steps_per_cycle) == place)
    .map(sample => sample.value)
}

spec fn are_groups(
  groups: Map<Int, List<F64>>,
  samples: [Sample],
  at: Int,
  window: Window,
  steps_per_cycle: Int,
) -> Bool {
  every place: Int {
    values = values_at(place, samples, at, window, steps_per_cycle)
    if groups.get(place) is some(group) { identical(group, values) } else { values.is_empty() }
  }
}

proof fn groups_match(cycle: Cycle, window: Window, samples: [Sample], at: Int, k: Int) {
  require window.is_valid() and cycle.is_valid_for(window) and k >= 0

  spec steps_per_cycle = cycle.length / window.step
  claim identical(
    values_at(k % steps_per_cycle, samples, at, window, steps_per_cycle),
    values_for(cycle, window, k, samples, at),
  )

  last = samples.last() else return
  groups_match(cycle, window, samples[..samples.size - 1], at, k)
  matches_by_number(cycle, window, k, last.at - at)
}

proof fn matches_by_number(cycle: Cycle, window: Window, k: Int, offset: Int) {
  require window.is_valid() and cycle.is_valid_for(window) and k >= 0

  spec steps_per_cycle = cycle.length / window.step
  claim matches(cycle, window, k, offset)
    == (place_of(offset, window, steps_per_cycle) == k % steps_per_cycle)

  index = offset.floor_div(window.step) + spans.anchor_step(window)
  scaled_multiple(k - index, steps_per_cycle, window.step)
}

proof fn scaled_multiple(a: Int, n: Int, scale: Int) {
  require n > 0 and scale > 0
  claim (a * scale % (n * scale) == 0) == (a % n == 0)
}
