// The search for the times that cost least.
//
// A subtitle's faults depend on its own times and on the next one's start. So a first pass goes
// backward, and finds the best way to go on from each frame where each subtitle could start. A
// second pass goes forward, and follows those steps. Every tie goes to the later frame, so that a
// subtitle lingers and doesn't run ahead of the speech.
//
// Frames are named by their offsets in a subtitle's `Needs.starts` and `Needs.ends`.
import ./crowding { Crowd, Crowding, Role }
import ./faults { Checker }
import ./subtitles { Span, Subtitle }
import ./timing_costs { Cost, Edge, gap_cost, Needs }

// Most files can be timed by looking at neighbors alone, which is quickest. A suspect is a subtitle
// that may get in the way of one beyond its neighbor, as a sign does, so the search looks further
// from it. Each of these four tries adds suspects, and the first that missed nothing is the answer.
pub fn best_times(
  subtitles: [Subtitle],
  checker: Checker,
  limit: Int = crowding.max_extra_starts,
) -> List<Span> {
  job = Job { subtitles, submitted: subtitles.map(subtitle => subtitle.span()), checker, limit }

  // Suspect none.
  first = job.attempt(List.filled(subtitles.size, false))
  if first.missed_nothing() { return first.spans }

  // Suspect those whose gaps were narrowed, or whose overlaps stayed.
  second = job.attempt(first.more_suspects(first.spans))
  if second.missed_nothing() { return second.spans }

  // Do that again. But if others still pile up, suspect all that were submitted with an overlap.
  overlapping = if second.others_pile_up { job.submitted[..] } else { second.spans[..] }
  third = job.attempt(second.more_suspects(overlapping))
  if third.missed_nothing() { return third.spans }

  // Suspect all, so that nothing can be missed.
  job.search(List.filled(subtitles.size, true))
}

// What every try has in common.
data Job { subtitles: [Subtitle], submitted: List<Span>, checker: read Checker, limit: Int }

// One try's times, and what it missed by looking further only from its suspects.
data Attempt {
  is_suspect: List<Bool>,
  spans: List<Span>,
  narrowed: List<Int>,   // The subtitles that are now too close to a later one.
  others_pile_up: Bool,  // Whether any but a suspect overlaps a subtitle beyond its neighbor.
}

fn Job.attempt(self, take is_suspect: List<Bool>) -> Attempt {
  spans = @search(is_suspect)
  narrowed = crowding.with_narrowed_gap(@submitted, spans, @checker.style.min_gap_frames)
  others_pile_up = not crowding.only_suspects_crowd(spans, is_suspect)
  Attempt { is_suspect, spans, narrowed, others_pile_up }
}

// A try leaves out some costs and limits. If its times meet none of them, they're the best.
fn Attempt.missed_nothing(self) -> Bool { @narrowed.is_empty() and not @others_pile_up }

// This try's suspects, those whose gaps it narrowed, and those that overlap the next in `times`.
fn Attempt.more_suspects(self, times: [Span]) -> List<Bool> {
  var is_suspect = copy @is_suspect
  for index in @narrowed { is_suspect[index] = true }
  for index in 1..times.size {
    if times[index - 1].end > times[index].start { is_suspect[index - 1] = true }
  }

  is_suspect
}

// Where a subtitle ends, and how the next one begins. That one `is_held` if it starts so far inside
// this one that it can last only as many frames as they shared, or their overlap would be wider.
data Step { end: u8 = 0, next_start: u8 = 0, next_is_held: Bool = false }

// A step, and the cost of the rest of the file if it's taken.
data Way { step: Step = Step {}, cost: Cost = Cost {} }

// The best thing to do from one start, if the subtitle may last as long as it likes, and if it's
// held.
data Best<T> { free: T? = none, held: T? = none }

fn Best.get<T: Copy>(self, is_held: Bool) -> T? {
  if is_held { @held } else { @free }
}

// There's an item for each start. See `Crowding` for why a subtitle may have several rows.
type Row<T> = List<Best<T>>

fn Job.search(self, is_suspect: [Bool]) -> List<Span> {
  crowded = Crowding(@subtitles, is_suspect, @checker.style, @limit)
  plans = make_plans(@subtitles, @checker, crowded)
  shift = @checker.style.max_shift_frames
  var spans = List<Span>(), end_offsets = List<u8>(), step = Step { next_start: plans.first_start }
  for index, subtitle in @subtitles {
    start = subtitle.start - shift + step.next_start
    row = plans.rows[index][crowded.row(index, end_offsets)]
    step = row[step.next_start].get(step.next_is_held)
      else panic("a step is only chosen if there's a way to go on from it")
    spans.push(Span { start, end: subtitle.end - shift + step.end })
    end_offsets.push(step.end)
  }

  spans
}

data Plans { first_start: u8, rows: List<List<Row<Step>>> }  // The rows are by subtitle.

// A start that earlier subtitles don't forbid. The next subtitle's can be no earlier than
// `first_next`.
data Start { offset: Int, edge: Edge, crowd: Crowd, first_next: Int }

fn make_plans(subtitles: [Subtitle], checker: Checker, crowded: Crowding) -> Plans {
  var fixed_ends = List<Int>()  // of those before the neighbor of the one that's being planned
  for index, subtitle in subtitles {
    if crowded.roles[index] is :fixed { fixed_ends.push(subtitle.end) }
  }

  fixed_ends.sort()

  // Only the latest subtitle's costs are kept, since a step takes far less memory.
  var planned = List<List<Row<Step>>>(), onward = List<Row<Way>>()
  var end_offsets = List.filled(subtitles.size, u8(0))
  for index, subtitle in reverse subtitles {
    if index > 0 and crowded.roles[index - 1] is :fixed {
      _ = fixed_ends.remove(fixed_ends.partition_point(end => end < subtitles[index - 1].end))
    }

    slot = Slot(subtitles, index, checker, crowded.roles[index])
    end_offsets[index] = 0
    var rows = List<Row<Way>>()
    for row in 0..crowded.row_count(index) {
      crowded.read_row(index, row, edit end_offsets)
      var starts = List<Start>()
      for offset, edge in slot.needs.starts {
        fixed = Crowd.of_fixed(fixed_ends, subtitle.span(), edge.frame, slot.min_gap) else continue
        crowd = crowded.add_followed(fixed, subtitles, index, edge.frame, end_offsets) else continue
        starts.push(Start { offset, edge, crowd, first_next: slot.first_next_start(edge.frame) })
      }

      next_row = if slot.next is none { 0 } else { crowded.row(index + 1, end_offsets) }
      rows.push(slot.best_ways(starts, onward[next_row..]))
    }

    planned.push(rows.map(row => steps_of(row)))
    onward = rows
  }

  planned.reverse()
  Plans {
    first_start: if onward.first() is some(row) { best_start(row) } else { 0 },
    rows: planned,
  }
}

fn steps_of(row: Row<Way>) -> Row<Step> {
  row.map(best => Best { free: best.free?.step, held: best.held?.step })
}

fn best_start(row: Row<Way>) -> u8 {
  var first: Way? = none
  for start, best in reverse row {
    cost = best.free?.cost else continue
    keep_cheaper(edit first, Way { step: Step { next_start: u8(start) }, cost })
  }

  first?.step.next_start else panic("the submitted times can always be chosen")
}

// Later frames are offered first, so that they win a tie.
fn keep_cheaper(edit best: Way?, offered: Way) {
  if best is some(way) and way.cost <= offered.cost { return }
  best = offered
}

// A subtitle, and its place between its neighbors.
data Slot {
  needs: Needs,
  role: Role,
  held_duration: Int,  // How many frames it shared with the one before.
  next: Span?,
  shift: Int,
  min_gap: Int,
}

fn Slot.new(subtitles: [Subtitle], index: Size, checker: Checker, role: Role) -> Slot {
  subtitle = subtitles[index]
  Slot {
    needs: Needs(subtitle, checker),
    role,
    held_duration: if index == 0 {
      0
    } else {
      subtitles[index - 1].span().overlap(subtitle.span())
    },
    next: subtitles.get(index + 1)?.span(),
    shift: checker.style.max_shift_frames,
    min_gap: checker.style.min_gap_frames,
  }
}

// The best ways to go on from each start. `onward` begins with the next subtitle's row, or if this
// one is followed, with a row for each of its ends.
fn Slot.best_ways(self, starts: [Start], onward: [Row<Way>]) -> Row<Way> {
  var ways = List.filled(@needs.starts.size, Best<Way> {})
  for end_offset, end in reverse @needs.ends {
    after_end = match @next {
      some(next) => {
        @ways_after(end.frame, next, onward[if @role is :followed { end_offset } else { 0 }])
      }
      none => [Way {}]
    }

    for start in starts {
      duration = end.frame - start.edge.frame
      if duration > start.crowd.max_duration { continue }
      own = @needs.cost(start.edge, end) else continue
      rest = after_end[start.first_next] else continue
      way = Way {
        step: Step { ..rest.step, end: u8(end_offset) },
        cost: own.plus(rest.cost).plus(Cost { overlaps: start.crowd.overlaps }),
      }

      edit best = ways[start.offset]
      keep_cheaper(edit best.free, way)
      if duration <= @held_duration { keep_cheaper(edit best.held, way) }
    }
  }

  ways
}

// The next subtitle's first start that keeps the two in order, if this one starts at `start`.
fn Slot.first_next_start(self, start: Int) -> Int {
  next = @next else return 0
  max(start - (next.start - @shift), 0)
}

// The best way to go on from the frame `end`, for each of the next subtitle's starts, if it can't
// start any earlier than that.
fn Slot.ways_after(self, end: Int, next: Span, onward: Row<Way>) -> List<Way?> {
  original = @needs.original
  shared = original.overlap(next)
  var ways = List<Way?>.filled(onward.size, none), best: Way? = none
  for offset, choices in reverse onward {
    gap = next.start - @shift + offset - end
    if @role is :fixed and gap < @min_gap and end > original.end { break }
    next_is_held = -gap > shared
    if gap_cost(gap, next.start - original.end, @min_gap) is some(cost)
        and choices.get(next_is_held) is some(rest) {
      step = Step { next_start: u8(offset), next_is_held }
      keep_cheaper(edit best, Way { step, cost: cost.plus(rest.cost) })
    }

    ways[offset] = best
  }

  ways
}
