// What `line_up` promises about running totals.

part of lineup

// There are no totals unless they're asked for.
spec fn has_no_totals(found: Lineup) -> Bool {
  found.totals.is_empty() and every track in found.used { track.totals.is_empty() }
}

// Rule 10: from offset 0 on, an anchor's total is its previous one plus its own value there. It has
// none before that, or if either of those is missing, or if their sum overflows.
spec fn has_right_totals(track: Track, window: Window) -> Bool {
  window.is_valid() and totals.add_up(track.totals, track.values, spans.anchor_step(window))
}

// Rule 1, rule 7: no total is infinite or NaN, or passes over a missing value as if it were zero.
// This doesn't depend on how they're added up.
spec fn totals_skip_nothing(track: Track, window: Window) -> Bool {
  window.is_valid() and totals.skip_nothing(track.totals, track.values, spans.anchor_step(window))
}

// Rule 5: each step counts exactly the anchors that have a total there, and summarizes just those
// totals.
spec fn has_right_total_summaries(found: Lineup, window: Window) -> Bool {
  are_steps(found.totals, window)
    and counts_contributors(found.totals, total_rows(found.used))
    and summarizes_contributors(found.totals, total_rows(found.used))
}

// Rule 11: if a call succeeds with totals and without, the two answers differ only by the totals.
pub proof fn totals_change_nothing_else(
  readings: [Reading],
  anchors: [Int],
  window: Window,
  overlap: Overlap,
  baseline: Baseline?,
  max_bytes: Int,
) {
  claim if line_up(readings, anchors, window, overlap, baseline, max_bytes) returns plain
      and line_up(readings, anchors, window, overlap, baseline, max_bytes, true) returns totaled {
    identical(plain.offsets, totaled.offsets)
      and identical(plain.excluded, totaled.excluded)
      and identical(plain.used, totaled.used.map(track => without_totals(track)))
  }

  if line_up(readings, anchors, window, overlap, baseline, max_bytes) returns plain
      and line_up(readings, anchors, window, overlap, baseline, max_bytes, true) returns totaled {
    call = Call { samples: series.samples_of(readings), anchors, window, overlap, baseline }
    cuts_agree(call, plain, totaled)
    offsets_agree(window, plain, totaled)
  }
}

// The rest are the terms that those promises use.

spec fn total_rows(tracks: [Track]) -> [[F64?]] { tracks.map(track => track.totals[..]) }

spec fn without_totals(track: Track) -> Track { Track { ..track, totals: [] } }
