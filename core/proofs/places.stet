// Lemmas for the proofs in cycles.stet, which show that numbering the places follows their rule.

part of cycles

// The number of an offset's place.
spec fn Numbering.place_of(self, offset: Int) -> Int {
  (offset.floor_div(@window.step) + spans.anchor_step(@window)).floor_mod(@steps_per_cycle)
}

// Whether an offset's step has this end and this place.
spec fn Numbering.is_step_of(self, offset: Int, step_end: Int, place: Int) -> Bool {
  step_end <= 0
    and step_end == (offset.floor_div(@window.step) + 1) * @window.step
    and place == @place_of(offset)
}

spec fn Numbering.values_at(self, place: Int, samples: [Sample]) -> [F64] {
  samples.filter(sample => @place_of(sample.at - @at) == place).map(sample => sample.value)
}

// Whether each place's group has the values of the samples there, and no others.
spec fn Numbering.are_groups(self, groups: SparseList<List<F64>>, samples: [Sample]) -> Bool {
  every place in 0..@place_count() { identical(groups.get(place), @values_at(place, samples)) }
}

// Whether each place's group has what it had before, and then the values of the samples there.
spec fn Numbering.have_gained(
  self,
  groups: SparseList<List<F64>>,
  before: SparseList<List<F64>>,
  samples: [Sample],
) -> Bool {
  every place in 0..@place_count() {
    identical(groups.get(place), before.get(place) + @values_at(place, samples))
  }
}

spec fn Numbering.is_for(self, cycle: Cycle) -> Bool {
  cycle.is_valid_for(@window) and @steps_per_cycle == cycle.length / @window.step
}

proof fn groups_follow_rule(
  numbering: Numbering,
  cycle: Cycle,
  groups: SparseList<List<F64>>,
  samples: [Sample],
) {
  require numbering.is_for(cycle) and numbering.are_groups(groups, samples)
  claim every k in 0..numbering.window.step_count() {
    identical(
      groups.get(k % numbering.steps_per_cycle),
      values_for(cycle, numbering.window, k, samples, numbering.at),
    )
  } by {
    values_match(numbering, cycle, samples, k)
  }
}

proof fn values_match(numbering: Numbering, cycle: Cycle, samples: [Sample], k: Int) {
  require numbering.is_for(cycle) and k >= 0
  claim identical(
    numbering.values_at(k % numbering.steps_per_cycle, samples),
    values_for(cycle, numbering.window, k, samples, numbering.at),
  )

  last = samples.last() else return
  values_match(numbering, cycle, samples[..samples.size - 1], k)
  matches_by_number(numbering, cycle, k, last.at - numbering.at)
}

proof fn matches_by_number(numbering: Numbering, cycle: Cycle, k: Int, offset: Int) {
  require numbering.is_for(cycle) and k >= 0
  claim matches(cycle, numbering.window, k, offset)
    == (numbering.place_of(offset) == k % numbering.steps_per_cycle)

  window = numbering.window
  index = offset.floor_div(window.step) + spans.anchor_step(window)
  prove cycle.length == numbering.steps_per_cycle * window.step
  scaled_multiple(k - index, numbering.steps_per_cycle, window.step)
}

proof fn scaled_multiple(a: Int, n: Int, scale: Int) {
  require n > 0 and scale > 0
  claim (a * scale % (n * scale) == 0) == (a % n == 0)
}
