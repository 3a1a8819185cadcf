// Putting a time that just misses a cut on the cut. Missing one isn't a fault, so a snap is left
// out if it would break a promise of the repair, or undo any of its work on overlaps and gaps.
import ./faults { Checker }
import ./promises { is_snap_of, undoes_no_repair }
import ./retime { is_safe }
import ./style { FrameCount, Shift }
import ./subtitles { Span, Subtitle }
import ./timing_costs { narrows_gap }

// Snaps the times that were chosen for the submitted subtitles. The first of two snaps wins if
// there's no room for both, so all the starts go before any end, each in the file's order.
pub fn snap(submitted: [Subtitle], chosen: [Span], checker: Checker) -> List<Span> {
  require chosen.size == submitted.size
  proved require is_safe(
    submitted, chosen, checker.style.max_shift_frames, checker.style.min_gap_frames,
  )
  claim result.size == submitted.size
    and is_safe(submitted, result, checker.style.max_shift_frames, checker.style.min_gap_frames)
  claim undoes_no_repair(chosen, result, checker.style.min_gap_frames)
  claim every i, span in result {
    is_snap_of(chosen[i], span.start, span.end, checker.cuts.frames, checker.style.snap_frames)
  }

  (cuts, style) = (checker.cuts, checker.style)
  room = Room { submitted, shift: style.max_shift_frames, min_gap: style.min_gap_frames }
  var spans = copy chosen
  for index, span in chosen {
    invariant spans.size == chosen.size and is_safe(submitted, spans, room.shift, room.min_gap)
    invariant undoes_no_repair(chosen, spans, room.min_gap)
    invariant every i in index..spans.size { spans[i] == chosen[i] }
    invariant every i in 0..index {
      is_snap_of(chosen[i], spans[i].start, spans[i].end, cuts.frames, style.snap_frames)
    }

    if cuts.missed_by_start(span.start, style.snap_frames) is some(start) {
      room.stretch(edit spans, index, Span { ..spans[index], start })
    }
  }

  for index, span in chosen {
    invariant spans.size == chosen.size and is_safe(submitted, spans, room.shift, room.min_gap)
    invariant undoes_no_repair(chosen, spans, room.min_gap)
    invariant every i in index..spans.size { spans[i].end == chosen[i].end }
    invariant every i, each in spans {
      is_snap_of(chosen[i], each.start, each.end, cuts.frames, style.snap_frames)
    }

    if cuts.missed_by_end(span.end, style.snap_frames) is some(end) {
      room.stretch(edit spans, index, Span { ..spans[index], end })
    }
  }

  spans
}

// What decides how far a subtitle may be stretched. Stretching one to the nearest cut takes no time
// from it and crosses no cut, so only the distance and the other subtitles can be in the way.
data Room { submitted: [Subtitle], shift: Shift, min_gap: FrameCount }

// Gives the subtitle at `index` the longer span, if there's room for all of it. Overlaps and gaps
// are judged against `spans`, which are no more crowded than the chosen times or the submitted
// ones.
fn Room.stretch(self, edit spans: List<Span>, index: Size, longer: Span) {
  require index < spans.size and spans.size == @submitted.size
  require longer.start <= spans[index].start and spans[index].end <= longer.end
  claim spans.size == (old spans).size
    and every i, span in spans { span == (old spans)[i] or (i == index and span == longer) }
  claim if is_safe(@submitted, old spans, @shift, @min_gap) {
    is_safe(@submitted, spans, @shift, @min_gap)
  }

  claim undoes_no_repair(old spans, spans, @min_gap)

  (was, span) = (@submitted[index], spans[index])
  fits = max(was.start - @shift, 0) <= longer.start
    and longer.end <= was.end + @shift
    and spans[..index].all(other => @allows(span, longer, other, :earlier))
    and spans[index + 1..].all(other => @allows(span, longer, other, :later))
  if fits { spans[index] = longer }
}

// Whether another subtitle comes earlier or later in the file than the one that's being stretched.
type Side = earlier | later

fn gap_to(span: Span, other: Span, side: Side) -> Int {
  if side is :earlier { span.start - other.end } else { other.start - span.end }
}

// Whether `other` leaves room for `span` to become `longer`.
fn Room.allows(self, span: Span, longer: Span, other: Span, side: Side) -> Bool {
  gap = gap_to(longer, other, side)
  if gap >= @min_gap { return true }

  is_in_order = if side is :earlier {
    other.start <= longer.start
  } else {
    longer.start <= other.start
  }

  is_in_order
    and longer.overlap(other) <= span.overlap(other)
    and not narrows_gap(gap, gap_to(span, other, side), @min_gap)
}
