// Choosing new times for a file's subtitles.
//
// A search proposes the times, and they're then held to safe ones. That changes nothing if the
// search is right, but it means that a mistake there can make a repair poor, and not harmful.
import ./faults { Checker }
import ./promises { is_within_distance }
import ./style { FrameCount, Shift }
import ./subtitles { is_in_order, Span, Subtitle }
import ./timing_search

// Whether `spans` are safe new times for the first of these subtitles, or for all of them.
pub spec fn is_safe(subtitles: [Subtitle], spans: [Span], shift: Int, min_gap: Int) -> Bool {
  spans.size <= subtitles.size
    and (every i, span in spans {
      0 <= span.start < span.end and is_within_distance(subtitles[i], span.start, span.end, shift)
    })
    and every j in 0..spans.size {
      every i in 0..j {
        old_gap = subtitles[j].start - subtitles[i].end
        spans[i].start <= spans[j].start
          and (old_gap < 0 or spans[i].end + min(old_gap, min_gap) <= spans[j].start)
          and spans[i].overlap(spans[j]) <= subtitles[i].span().overlap(subtitles[j].span())
      }
    }
}

// Returns the times that leave the least wrong, and among those, the ones that move least.
pub fn retime(subtitles: [Subtitle], checker: Checker) -> List<Span> {
  require is_in_order(subtitles)
  claim result.size == subtitles.size
    and is_safe(subtitles, result, checker.style.max_shift_frames, checker.style.min_gap_frames)

  proposed = timing_search.best_times(subtitles, checker)
  nearest_safe_times(
    subtitles, proposed, checker.style.max_shift_frames, checker.style.min_gap_frames,
  )
}

fn nearest_safe_times(
  subtitles: [Subtitle],
  proposed: [Span],
  shift: Shift,
  min_gap: FrameCount,
) -> List<Span> {
  require is_in_order(subtitles)
  claim result.size == subtitles.size and is_safe(subtitles, result, shift, min_gap)

  var spans = List<Span>()
  for index, subtitle in subtitles {
    // There's always a safe start, since no earlier subtitle has moved later than this one can.
    invariant spans.size == index and is_safe(subtitles, spans, shift, min_gap)

    end = proposed[index].end.clamp(subtitle.end - shift, subtitle.end + shift)
    earliest = earliest_safe_start(subtitles, spans, end, min_gap)
    prove 0 <= earliest <= subtitle.start + shift
    start =
      max(proposed[index].start.clamp(subtitle.start - shift, subtitle.start + shift), earliest)
    spans.push(Span { start, end: max(end, start + 1) })
  }

  spans
}

// The first frame where the subtitle after those in `placed` can start, if it's to end at `end`,
// keep its place in the order and its gaps, and share no more frames than it did with any of them.
// That needn't be just its neighbor, since a long subtitle may outlast several short ones.
fn earliest_safe_start(
  subtitles: [Subtitle],
  placed: [Span],
  end: Int,
  min_gap: FrameCount,
) -> Int {
  require placed.size < subtitles.size

  original = subtitles[placed.size].span()
  var earliest = 0
  for index, span in placed {
    shared = subtitles[index].span().overlap(original)
    limit = if shared == 0 {
      span.end + min(original.start - subtitles[index].end, min_gap)
    } else {
      min(span.end, end) - shared
    }

    earliest = max(earliest, max(span.start, limit))
  }

  earliest
}
