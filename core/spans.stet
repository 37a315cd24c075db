// Stretches of the relative axis, on which an anchor is at 0.

// The offsets from `from` up to `to`, which is left out.
pub data Span { from: Int, to: Int } where from <= to

// Returns the offsets that are in both spans.
pub fn Span.within(self, other: Span) -> Span {
  claim every offset: Int {
    result.covers(offset) == (@covers(offset) and other.covers(offset))
  }

  from = max(@from, other.from)
  Span { from, to: max(from, min(@to, other.to)) }
}

pub spec fn Span.covers(self, offset: Int) -> Bool { @from <= offset < @to }

pub spec fn cover(pieces: [Span], offset: Int) -> Bool {
  any piece in pieces { piece.covers(offset) }
}

// Whether the pieces come earliest first, with none that's empty and no two that touch.
pub spec fn are_separate(pieces: [Span]) -> Bool {
  every j, piece in pieces {
    piece.from < piece.to and every i in 0..j { pieces[i].to < piece.from }
  }
}

// A window starts `before` its anchor and ends just short of `after` it. Both are whole numbers of
// steps, so that every step is as long as the others and one of them starts at the anchor.
pub data Window { before: Int, after: Int, step: Int }

pub fn Window.is_valid(self) -> Bool {
  // The claims on `line_up` use this, so it mustn't quietly start to refuse a fair window.
  claim result
    == (@step >= 1
      and 1 <= @before + @after <= Int.max_value()
      and every side in [@before, @after] { side >= 0 and side % @step == 0 })

  @step > 0
    and @before >= 0
    and @after >= 0
    and @before % @step == 0
    and @after % @step == 0
    and @before.checked_add(@after) is some(length)
    and length > 0
}

pub spec fn Window.reaches(self, offset: Int) -> Bool { -@before <= offset < @after }

pub fn Window.span(self) -> Span {
  require @is_valid()

  Span { from: -@before, to: @after }
}

pub fn Window.step_count(self) -> Int {
  require @is_valid()

  // The claims on `line_up` use this, so the steps have to fill the whole window.
  claim result * @step == @before + @after

  (@before + @after) / @step
}

// Returns the window's steps, earliest first. It's here for the package's callers. `line_up` needs
// only their starts.
pub fn Window.steps(self) -> List<Span> {
  require @is_valid()
  claim result.size == @step_count()
  claim every k, span in result {
    span.from == k * @step - @before and span.to == span.from + @step
  }

  List.filled_by(@step_count(), k => Span { from: start_of(self, k), to: start_of(self, k + 1) })
}

// Returns the offset at which step `k` starts. Steps are numbered from the window's first.
pub fn start_of(window: Window, k: Int) -> Int { k * window.step - window.before }

// Returns the number of the step that starts at the anchor, which is offset 0.
pub fn anchor_step(window: Window) -> Int {
  proved require window.is_valid()

  // The claims on totals use this, so it mustn't quietly move where they start.
  claim result * window.step == window.before

  window.before / window.step
}
