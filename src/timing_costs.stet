// What's wrong with a choice of times. A choice that would make something worse than it was
// submitted is forbidden, and gets none in place of a cost. The submitted times never are.
import ./cuts { Cuts }
import ./faults { Checker }
import ./subtitles { last_frame, Span, Subtitle }

// Costs are compared field by field, so any amount of one outweighs all of those below it.
pub data Cost {
  overlaps: Int = 0,        // Pairs of subtitles, whether or not they're neighbors.
  faults: Int = 0,          // The other faults of timing.
  missing_frames: Int = 0,  // How much longer the subtitles still need to stay up.
  moved_frames: Int = 0,
  starts_off_cuts: Int = 0,  // Starts that were on a cut, and now aren't.
}

pub Cost is Ordered

pub fn Cost.plus(self, other: Cost) -> Cost {
  Cost {
    overlaps: @overlaps + other.overlaps,
    faults: @faults + other.faults,
    missing_frames: @missing_frames + other.missing_frames,
    moved_frames: @moved_frames + other.moved_frames,
    starts_off_cuts: @starts_off_cuts + other.starts_off_cuts,
  }
}

// A frame where a subtitle could start or end, and the cut that it mustn't then run across.
pub data Edge { frame: Int, is_on_cut: Bool, near_cut: Int? }

// What one subtitle needs of its own times.
pub type Needs {
  pub readonly original: Span,

  // These are all the frames within the allowed distance, in order. Some may be out of range.
  pub readonly starts: List<Edge>,
  pub readonly ends: List<Edge>,
  frames_to_read: Int,
  min_duration: Int,
  started_on_cut: Bool,
  started_awkwardly: Bool,
  ended_awkwardly: Bool,
}

pub fn Needs.new(subtitle: Subtitle, checker: Checker) -> Needs {
  (original, cuts, shift) = (subtitle.span(), checker.cuts, checker.style.max_shift_frames)
  Needs {
    original,
    starts: edges_around(original.start, shift, cuts, frame => cuts.just_after(frame)),
    ends: edges_around(original.end, shift, cuts, frame => cuts.just_before(frame)),
    frames_to_read: checker.frames_to_read(subtitle.text),
    min_duration: checker.style.min_duration_frames,
    started_on_cut: cuts.has(original.start),
    started_awkwardly: original.straddles(cuts.just_after(original.start)),
    ended_awkwardly: original.straddles(cuts.just_before(original.end)),
  }
}

fn edges_around(middle: Int, shift: Int, cuts: Cuts, near_cut: fn(Int) -> Int?) -> List<Edge> {
  List.filled_by(2 * shift + 1, offset => {
    frame = middle - shift + offset
    Edge { frame, is_on_cut: cuts.has(frame), near_cut: near_cut(frame) }
  })
}

pub fn Needs.cost(self, start: Edge, end: Edge) -> Cost? {
  span = Span { start: start.frame, end: end.frame }
  (duration, needed) = (span.end - span.start, max(@frames_to_read, @min_duration))
  if span.start < 0 or span.end > last_frame or duration < 1 { return none }
  if duration < min(needed, @original.end - @original.start) { return none }

  starts_awkwardly = span.straddles(start.near_cut)
  ends_awkwardly = span.straddles(end.near_cut)
  if starts_awkwardly and not @started_awkwardly { return none }
  if ends_awkwardly and not @ended_awkwardly { return none }

  Cost {
    faults: Int(duration < @frames_to_read)
      + Int(duration < @min_duration)
      + Int(starts_awkwardly)
      + Int(ends_awkwardly),
    missing_frames: max(needed - duration, 0),
    moved_frames: (span.start - @original.start).abs() + (span.end - @original.end).abs(),
    starts_off_cuts: Int(@started_on_cut and not start.is_on_cut),
  }
}

// Two subtitles that didn't overlap keep the least gap, or the gap that they had if that's smaller.
pub fn narrows_gap(gap: Int, original_gap: Int, min_gap: Int) -> Bool {
  original_gap >= 0 and gap < min(min_gap, original_gap)
}

// The cost of the gap between two neighbors, which is negative if they overlap. How wide an overlap
// is depends on where the second one ends too, so the search sees to that.
pub fn gap_cost(gap: Int, original_gap: Int, min_gap: Int) -> Cost? {
  if narrows_gap(gap, original_gap, min_gap) { return none }
  if gap < 0 { Cost { overlaps: 1 } } else { Cost { faults: Int(gap < min_gap) } }
}
