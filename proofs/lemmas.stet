// Lemmas for the proofs in lineup.stet.

part of lineup

proof fn filter_twice(samples: [Sample], at: Int, span: Span, k: Int, step: Span, window: Window) {
  require step.from == k * window.step - window.before and step.to == step.from + window.step
  claim identical(
    samples
      .filter(sample => span.covers(sample.at - at))
      .filter(sample => step.covers(sample.at - at)),
    samples.filter(sample => is_in_step(span, k, sample.at - at, window)),
  )
}

proof fn kept_means_agree(call: Call, at: Int, span: Span) {
  require every offset: Int { span.covers(offset) == call.keeps(at, offset) }
  claim every k: Int {
    identical(call.kept_mean(at, k), step_mean(call.samples, at, span, k, call.window))
  }
}

proof fn baseline_values_agree(call: Call, at: Int, span: Span) {
  require every offset: Int { span.covers(offset) == call.looks_back_to(at, offset) }
  claim identical(
    call.baseline_values(at),
    call.samples.filter(sample => span.covers(sample.at - at)).map(sample => sample.value),
  )
}
