// Choosing new times for a file's subtitles.
//
// A subtitle's faults depend only on its own times and on the next one's start. So a first pass
// goes backward, and finds the best way to go on from each frame where each subtitle could end. A
// second pass goes forward and picks the times. It only picks among safe ones, so a mistake in a
// cost can make a repair poor, but not harmful.
import ./faults { Checker }
import ./promises { is_within_distance }
import ./subtitles { is_in_order, Span, Subtitle }

// Whether `spans` are safe new times for the first of these subtitles, or for all of them.
pub spec fn is_safe(subtitles: [Subtitle], spans: [Span], shift: Int) -> Bool {
  spans.size <= subtitles.size
    and (every i, span in spans {
      0 <= span.start < span.end and is_within_distance(subtitles[i], span.start, span.end, shift)
    })
    and every j in 0..spans.size {
      every i in 0..j {
        spans[i].start <= spans[j].start
          and (subtitles[i].end > subtitles[j].start or spans[i].end <= spans[j].start)
      }
    }
}

// Returns the times that leave the least wrong, and among those, the ones that move least.
pub fn retime(subtitles: [Subtitle], checker: Checker) -> List<Span> {
  require is_in_order(subtitles)
  claim result.size == subtitles.size and is_safe(subtitles, result, checker.style.max_shift_frames)

  plans = make_plans(subtitles, checker)
  shift = checker.style.max_shift_frames
  var spans = List<Span>()
  for index, subtitle in subtitles {
    // There's always a safe start, since no earlier subtitle has moved later than this one can.
    invariant spans.size == index and is_safe(subtitles, spans, shift)

    plan = plans[index]
    earliest = max(subtitle.start - shift, earliest_safe_start(subtitles, spans))
    start = cheapest(earliest, subtitle.start + shift, frame => {
      onward = plan.best_end(frame, checker).cost
      if index == 0 { return onward }
      onward.plus(gap_cost(subtitles[index - 1], spans[index - 1].end, subtitle, frame, checker))
    }).frame

    spans.push(Span { start, end: plan.best_end(start, checker).frame })
  }

  spans
}

// The first frame where the subtitle after those in `placed` can start, if it's to keep its place
// in the order and not overlap any that it was clear of. That needn't be just its neighbor, since a
// long subtitle may outlast several short ones.
fn earliest_safe_start(subtitles: [Subtitle], placed: [Span]) -> Int {
  require placed.size < subtitles.size
  claim result >= 0
  claim every i, span in placed {
    result >= if subtitles[i].end <= subtitles[placed.size].start { span.end } else { span.start }
  }

  original_start = subtitles[placed.size].start
  var earliest = 0
  for index, span in placed {
    was_clear = subtitles[index].end <= original_start
    earliest = max(earliest, if was_clear { span.end } else { span.start })
  }

  earliest
}

// Costs are compared field by field, so any amount of one outweighs all of those below it.
data Cost {
  setbacks: Int = 0,  // What's worse than it was. The submitted times have none.
  overlaps: Int = 0,
  faults: Int = 0,          // The other faults of timing.
  missing_frames: Int = 0,  // How much longer the subtitles still need to stay up.
  moved_frames: Int = 0,
}

Cost is Ordered

fn Cost.plus(self, other: Cost) -> Cost {
  Cost {
    setbacks: @setbacks + other.setbacks,
    overlaps: @overlaps + other.overlaps,
    faults: @faults + other.faults,
    missing_frames: @missing_frames + other.missing_frames,
    moved_frames: @moved_frames + other.moved_frames,
  }
}

// A frame, and the cost of the rest of the file if it's chosen.
data Choice { frame: Int, cost: Cost }

// In a tie this takes the later frame, so that a subtitle lingers and doesn't run ahead of the
// speech.
fn cheapest(first: Int, last: Int, cost_of: fn(Int) -> Cost) -> Choice {
  require first <= last
  claim first <= result.frame <= last

  var best = Choice { frame: last, cost: cost_of(last) }
  for frame in reverse first..last {
    cost = cost_of(frame)
    if cost < best.cost { best = Choice { frame, cost } }
  }

  best
}

// What the first pass works out about one subtitle.
data Plan {
  original: Span,
  frames_to_read: Int,
  started_awkwardly: Bool,
  ended_awkwardly: Bool,
  endings: List<Ending>,  // One for each frame within the allowed distance of the original end.
}

data Ending { cut_just_before: Int?, next_start: Choice? }

fn make_plans(subtitles: [Subtitle], checker: Checker) -> List<Plan> {
  claim result.size == subtitles.size
  claim every i, plan in result { plan.original == subtitles[i].span() }

  shift = checker.style.max_shift_frames
  var plans = List<Plan>()
  for index, subtitle in reverse subtitles {
    invariant plans.size == subtitles.size - index
    invariant every i, plan in plans { plan.original == subtitles[subtitles.size - 1 - i].span() }

    original = subtitle.span()
    next_starts = if plans.last() is some(next) { next.starts(checker) } else { [] }
    endings = List.filled_by(2 * shift + 1, offset => {
      end = original.end - shift + offset
      choices = next_starts.map(next => Choice {
        frame: next.frame,
        cost: next.cost.plus(gap_cost(subtitle, end, subtitles[index + 1], next.frame, checker)),
      })

      Ending {
        cut_just_before: checker.cuts.just_before(end),
        next_start: choices.min_by(choice => (choice.cost, -choice.frame)),
      }
    })

    plans.push(Plan {
      original,
      frames_to_read: checker.frames_to_read(subtitle.text),
      started_awkwardly: original.straddles(checker.cuts.just_after(original.start)),
      ended_awkwardly: original.straddles(checker.cuts.just_before(original.end)),
      endings,
    })
  }

  plans.reverse()
  plans
}

// Every frame where the subtitle could start.
fn Plan.starts(self, checker: Checker) -> List<Choice> {
  shift = checker.style.max_shift_frames
  var choices = List<Choice>()
  for frame in max(@original.start - shift, 0)..=@original.start + shift {
    choices.push(Choice { frame, cost: @best_end(frame, checker).cost })
  }

  choices
}

fn Plan.best_end(self, start: Int, checker: Checker) -> Choice {
  claim start < result.frame
  claim (result.frame - @original.end).abs() <= checker.style.max_shift_frames

  shift = checker.style.max_shift_frames
  min_duration = checker.style.min_duration_frames
  needed = max(@frames_to_read, min_duration)
  cut_just_after = checker.cuts.just_after(start)
  cheapest(max(@original.end - shift, start + 1), @original.end + shift, end => {
    ending = @endings[end - @original.end + shift]
    duration = end - start
    starts_awkwardly = Span { start, end }.straddles(cut_just_after)
    ends_awkwardly = Span { start, end }.straddles(ending.cut_just_before)
    own = Cost {
      setbacks: Int(duration < min(needed, @original.end - @original.start))
        + Int(starts_awkwardly and not @started_awkwardly)
        + Int(ends_awkwardly and not @ended_awkwardly),
      faults: Int(duration < @frames_to_read)
        + Int(duration < min_duration)
        + Int(starts_awkwardly)
        + Int(ends_awkwardly),
      missing_frames: max(needed - duration, 0),
      moved_frames: (start - @original.start).abs() + (end - @original.end).abs(),
    }

    next = ending.next_start else return own
    own.plus(next.cost).plus(Cost { setbacks: Int(next.frame < start) })
  })
}

// The cost of the gap between two neighbors, if the first ends at `end` and the second starts at
// `start`. An overlap that stays may shrink, but not slide onto other frames.
fn gap_cost(first: Subtitle, end: Int, second: Subtitle, start: Int, checker: Checker) -> Cost {
  if start < end {
    return Cost { setbacks: Int(start < second.start or end > first.end), overlaps: 1 }
  }

  (gap, min_gap) = (start - end, checker.style.min_gap_frames)
  Cost { setbacks: Int(gap < min(min_gap, second.start - first.end)), faults: Int(gap < min_gap) }
}
