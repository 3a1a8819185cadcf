// The search for the times that cost least.
//
// A subtitle's faults depend on its own times and on the next one's start. So a first pass goes
// backward, and finds the best way to go on from each frame where each subtitle could start. A
// second pass goes forward, and follows those steps. Every tie goes to the later frame, so that a
// subtitle lingers and doesn't run ahead of the speech.
//
// Frames are named by their offsets in a subtitle's `Needs.starts` and `Needs.ends`.
import ./crowding { Crowd, Role }
import ./faults { Checker }
import ./subtitles { Span, Subtitle }
import ./timing_costs { Cost, gap_cost, Needs }

// Most files can be timed by looking at neighbors alone. That leaves out some costs and limits, so
// if the answer meets with none of them, it's the best there is.
pub fn best_times(subtitles: [Subtitle], checker: Checker) -> List<Span> {
  spans = search(subtitles, checker, List.filled(subtitles.size, Role.ignored))
  if not crowding.is_crowded(spans) { return spans }
  search(subtitles, checker, crowding.choose_roles(subtitles, checker.style.max_shift_frames))
}

// Where a subtitle ends, and how the next one begins. That one `is_held` if it starts so far inside
// this one that it can last only as many frames as they shared, or their overlap would be wider.
data Step { end: u8 = 0, next_start: u8 = 0, next_is_held: Bool = false }

// A step, and the cost of the rest of the file if it's taken.
data Way { step: Step = Step {}, cost: Cost = Cost {} }

// The best thing to do from one start, if the subtitle may last as long as it likes, and if it's
// held.
data Best<T> { free: T? = none, held: T? = none }

fn Best.get<T: Copy>(self, is_held: Bool) -> T? {
  if is_held { @held } else { @free }
}

fn search(subtitles: [Subtitle], checker: Checker, roles: [Role]) -> List<Span> {
  plans = make_plans(subtitles, checker, roles)
  shift = checker.style.max_shift_frames
  var spans = List<Span>(), previous = Step { next_start: plans.first_start }
  for index, subtitle in subtitles {
    start = previous.next_start
    previous = plans.steps[index][start].get(previous.next_is_held)
      else panic("a step is only chosen if there's a way to go on from it")
    spans.push(Span {
      start: subtitle.start - shift + start,
      end: subtitle.end - shift + previous.end,
    })
  }

  spans
}

data Plans { first_start: u8, steps: List<List<Best<Step>>> }  // by subtitle, and then by start

fn make_plans(subtitles: [Subtitle], checker: Checker, roles: [Role]) -> Plans {
  var fixed_ends = List<Int>()  // of those before the neighbor of the one that's being planned
  for index, subtitle in subtitles {
    if roles[index] is :fixed { fixed_ends.push(subtitle.end) }
  }

  fixed_ends.sort()

  var steps = List<List<Best<Step>>>(), ways = List<Best<Way>>()
  for index, subtitle in reverse subtitles {
    if index > 0 and roles[index - 1] is :fixed {
      _ = fixed_ends.remove(fixed_ends.partition_point(end => end < subtitles[index - 1].end))
    }

    slot = Slot(subtitles, index, checker, roles[index])
    crowds =
      slot.needs.starts.map(start => Crowd.of_fixed(fixed_ends, subtitle.span(), start.frame))
    ways = slot.best_ways(crowds, ways)
    steps.push(ways.map(best => Best { free: best.free?.step, held: best.held?.step }))
  }

  steps.reverse()
  var first: Way? = none
  for start, best in reverse ways {
    if best.free is some(way) {
      keep_cheaper(edit first, Way { step: Step { next_start: u8(start) }, cost: way.cost })
    }
  }

  Plans { first_start: first?.step.next_start else 0, steps }
}

// Later frames are offered first, so that they win a tie.
fn keep_cheaper(edit best: Way?, offered: Way) {
  if best is some(way) and way.cost <= offered.cost { return }
  best = offered
}

// A subtitle, and its place between its neighbors.
data Slot {
  needs: Needs,
  role: Role,
  held_duration: Int,  // How many frames it shared with the one before.
  next: Span?,
  shift: Int,
  min_gap: Int,
}

fn Slot.new(subtitles: [Subtitle], index: Size, checker: Checker, role: Role) -> Slot {
  subtitle = subtitles[index]
  Slot {
    needs: Needs(subtitle, checker),
    role,
    held_duration: if index == 0 {
      0
    } else {
      subtitles[index - 1].span().overlap(subtitle.span())
    },
    next: subtitles.get(index + 1)?.span(),
    shift: checker.style.max_shift_frames,
    min_gap: checker.style.min_gap_frames,
  }
}

// The best ways to go on from each start. `onward` has the same for the next subtitle.
fn Slot.best_ways(self, crowds: [Crowd], onward: [Best<Way>]) -> List<Best<Way>> {
  var ways = List.filled(@needs.starts.size, Best<Way> {})
  for end_offset, end in reverse @needs.ends {
    after_end = @ways_after(end.frame, onward)
    for start_offset, start in @needs.starts {
      (duration, crowd) = (end.frame - start.frame, crowds[start_offset])
      if duration > crowd.max_duration { continue }
      own = @needs.cost(start, end) else continue
      rest = after_end[@first_next_start(start.frame)] else continue
      way = Way {
        step: Step { ..rest.step, end: u8(end_offset) },
        cost: own.plus(rest.cost).plus(Cost { overlaps: crowd.overlaps }),
      }

      edit best = ways[start_offset]
      keep_cheaper(edit best.free, way)
      if duration <= @held_duration { keep_cheaper(edit best.held, way) }
    }
  }

  ways
}

// The next subtitle's first start that keeps the two in order, if this one starts at `start`.
fn Slot.first_next_start(self, start: Int) -> Int {
  next = @next else return 0
  max(start - (next.start - @shift), 0)
}

// The best way to go on from the frame `end`, for each of the next subtitle's starts, if it can't
// start any earlier than that.
fn Slot.ways_after(self, end: Int, onward: [Best<Way>]) -> List<Way?> {
  next = @next else return [Way {}]
  original = @needs.original
  shared = original.overlap(next)
  var ways = List<Way?>.filled(onward.size, none), best: Way? = none
  for offset, choices in reverse onward {
    gap = next.start - @shift + offset - end
    if @role is :fixed and gap < 0 and end > original.end { break }
    next_is_held = -gap > shared
    if gap_cost(gap, next.start - original.end, @min_gap) is some(cost)
        and choices.get(next_is_held) is some(rest) {
      step = Step { next_start: u8(offset), next_is_held }
      keep_cheaper(edit best, Way { step, cost: cost.plus(rest.cost) })
    }

    ways[offset] = best
  }

  ways
}
