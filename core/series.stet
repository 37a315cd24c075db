// Keeps the readings that have a value in order of time, and finds those around an anchor.
import ./spans { Span }
import ./statistics

// A value of none says that the reading is missing, which is the same as leaving it out.
pub data Reading { at: Int, value: F64? }

// A reading that isn't missing.
pub data Sample { at: Int, value: F64 }

// Returns the readings that aren't missing, earliest first.
pub fn samples_of(readings: [Reading]) -> List<Sample> {
  claim is_in_order(result) and stands_for(result, readings)

  // The claims on `line_up` use this, so it has to lose, repeat and invent nothing.
  claim every sample: Sample {
    result.count_of(sample) == readings.count(reading => {
      reading.at == sample.at and reading.value is some(value) and identical(value, sample.value)
    })
  }

  var samples = readings.filter_map(reading => Sample { at: reading.at, value: try reading.value })
  samples.sort_by_int(sample => sample.at)
  samples
}

// Returns the samples whose offset from the anchor at `at` is in the span.
pub fn around(samples: [Sample], at: Int, span: Span) -> [Sample] {
  proved require is_in_order(samples)
  claim is_in_order(result)
  claim identical(result, samples.filter(sample => span.covers(sample.at - at)))

  // The span may reach past the first or the last Int.
  start = samples.partition_point(sample => sample.at < i128(at) + span.from)
  end = samples.partition_point(sample => sample.at < i128(at) + span.to)
  samples[start..end]
}

// Returns the values of the samples whose offset from the anchor at `at` is in one of the pieces.
pub fn values_in(samples: [Sample], at: Int, pieces: [Span]) -> List<F64> {
  proved require is_in_order(samples) and spans.are_separate(pieces)
  claim identical(
    result,
    samples.filter(sample => spans.cover(pieces, sample.at - at)).map(sample => sample.value),
  )

  var values = List<F64>()
  for k, piece in pieces {
    invariant identical(
      values,
      samples
        .filter(sample => spans.cover(pieces[..k], sample.at - at))
        .map(sample => sample.value),
    )

    proof next_piece_follows(samples, at, pieces, k)
    more = around(samples, at, piece).map(sample => sample.value)

    // The first piece is moved in. Copying it would make long shared baselines 40% slower.
    if values.is_empty() { values = more } else { values.append(more) }
  }

  values
}

// Returns the mean of the samples' values, or none if there are no samples.
pub fn mean(samples: [Sample]) -> F64? { statistics.mean(samples.map(sample => sample.value)) }

pub spec fn is_in_order(samples: [Sample]) -> Bool {
  every j in 0..samples.size {
    every i in 0..j { samples[i].at <= samples[j].at }
  }
}

// Whether there are samples at just those times that have a reading with a value.
pub spec fn stands_for(samples: [Sample], readings: [Reading]) -> Bool {
  (every sample in samples {
    any reading in readings { reading.value is not none and reading.at == sample.at }
  })
    and every reading in readings {
      reading.value is none or any sample in samples { sample.at == reading.at }
    }
}

// The samples in a piece all come after those in the pieces before it.
pub proof fn next_piece_follows(samples: [Sample], at: Int, pieces: [Span], k: Int) {
  require is_in_order(samples) and spans.are_separate(pieces) and 0 <= k < pieces.size
  claim identical(
    samples.filter(sample => spans.cover(pieces[..k + 1], sample.at - at)),
    samples.filter(sample => spans.cover(pieces[..k], sample.at - at))
      + samples.filter(sample => pieces[k].covers(sample.at - at)),
  )

  last = samples.last() else return
  rest = samples[..samples.size - 1]
  next_piece_follows(rest, at, pieces, k)
  if spans.cover(pieces[..k], last.at - at) {
    filter_none(rest, sample => pieces[k].covers(sample.at - at))
  }
}
