// Keeps an anchor's values for just the steps that have one. A window may have far more steps than
// readings, and only an anchor that's used may take time for all of them.
import ./series { Sample }
import ./spans { Window }
import ./statistics

// Steps are numbered from the window's first.
pub data StepValue { step: Int, value: F64 }

// Returns the mean of each step that has any of the samples, which are all in the window.
pub fn means_of(samples: [Sample], at: Int, window: Window) -> List<StepValue> {
  require window.is_valid()
  proved require series.is_in_order(samples)
  proved require every sample in samples { window.reaches(sample.at - at) }
  claim every one in result {
    0 <= one.step < window.step_count()
      and identical(mean_at(one.step, samples, at, window), one.value)
  }

  claim every sample in samples {
    any one in result { holds(one.step, sample.at - at, window) }
  }

  var means = List<StepValue>(), done = 0
  means.reserve(min(samples.size, window.step_count()))
  while done < samples.size {
    invariant 0 <= done <= samples.size
    invariant every one in means {
      0 <= one.step < window.step_count()
        and identical(mean_at(one.step, samples, at, window), one.value)
    }

    invariant every k in 0..done {
      any one in means { holds(one.step, samples[k].at - at, window) }
    }

    invariant done == 0
      or done == samples.size
      or step_of(samples[done - 1].at - at, window) < step_of(samples[done].at - at, window)

    rest = samples[done..]
    step = (rest[0].at - at + window.before) / window.step
    end = (step + 1) * window.step - window.before
    in_step = rest[..rest.partition_point(sample => sample.at - at < end)]
    prove 0 <= step < window.step_count() and holds(step, rest[0].at - at, window)
    prove in_step.size > 0
    prove every k, sample in samples {
      holds(step, sample.at - at, window) == (done <= k < done + in_step.size)
    }

    prove identical(in_step, samples.filter(sample => holds(step, sample.at - at, window)))
    value = series.mean(in_step) else panic("a step has the sample that it was found from")
    means.push(StepValue { step, value })
    done += in_step.size
  }

  means
}

// Returns an item for each of the window's steps, which is none if that step has no value.
pub fn spread(values: [StepValue], window: Window) -> List<F64?> {
  require window.is_valid()
  proved require every one in values { 0 <= one.step < window.step_count() }
  claim is_spread(result, values, window)

  var all: List<F64?> = List.filled(window.step_count(), none)
  for one in values { all[one.step] = one.value }
  all
}

pub spec fn holds(step: Int, offset: Int, window: Window) -> Bool {
  from = step * window.step - window.before
  from <= offset < from + window.step
}

spec fn step_of(offset: Int, window: Window) -> Int {
  if window.step <= 0 { 0 } else { (offset + window.before) / window.step }
}

pub spec fn mean_at(step: Int, samples: [Sample], at: Int, window: Window) -> F64? {
  in_step = samples.filter(sample => holds(step, sample.at - at, window))
  statistics.mean(in_step.map(sample => sample.value))
}

pub spec fn is_spread(all: [F64?], values: [StepValue], window: Window) -> Bool {
  window.is_valid() and all.size == window.step_count() and every k, value in all {
    if value is some(number) {
      any one in values { one.step == k and identical(one.value, number) }
    } else {
      every one in values { one.step != k }
    }
  }
}
