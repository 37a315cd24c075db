// Keeps an anchor's values for just the steps that have one. A window may have far more steps than
// readings, and only an anchor that's used may take time for all of them.
import ./series { Sample }
import ./spans { Window }

// Steps are numbered from the window's first.
pub data StepValue { step: Int, value: F64 }

// Returns the mean of each step that has any of the samples, which are all in the window.
pub fn means_of(samples: [Sample], anchor: Int, window: Window) -> List<StepValue> {
  require window.is_valid()
  proved require series.is_in_order(samples)
  proved require every sample in samples { window.reaches(sample.at - anchor) }

  var means = List<StepValue>(), done = 0
  means.reserve(min(samples.size, window.step_count()))
  while done < samples.size {
    rest = samples[done..]
    step = (rest[0].at - anchor + window.before) / window.step
    end = (step + 1) * window.step - window.before
    in_step = rest[..rest.partition_point(sample => sample.at - anchor < end)]
    value = series.level(in_step) else panic("a step has the sample that it was found from")
    means.push(StepValue { step, value })
    done += in_step.size
  }

  means
}

// Returns an item for each of the window's steps, which is none if that step has no value.
pub fn spread(values: [StepValue], window: Window) -> List<F64?> {
  require window.is_valid()

  var all: List<F64?> = List.filled(window.step_count(), none)
  for one in values { all[one.step] = one.value }
  all
}
