import random
import ./repair { Problem }
import ./samples { broadcast, english, shown, snapping, wordy }
import ./scenes { Scene, shared_frames }
import ./style { Style }

// English allows a shift of 5 frames, and needs a gap of 2, a margin of 6 around a cut, and 2
// frames for each character.
fn retimed(subtitles: [Subtitle], cuts: [Int] = []) -> List<(Int, Int)> {
  retime(subtitles, Checker(english, 24, cuts)).map(span => (span.start, span.end))
}

const needs_20 = "Ten a side"

test "a subtitle that's too fast stays up longer, and only then starts earlier" {
  expect retimed([shown(100, 117, needs_20)]) == [(100, 120)]
  expect retimed([shown(100, 112, needs_20)]) == [(97, 117)]
}

test "one that can't be given enough time gets all that there is, from frame 0 on" {
  expect retimed([shown(2, 6, needs_20)]) == [(0, 11)]
}

test "a run of neighbors moves along to make room" {
  subtitles = [
    shown(0, 17, needs_20),
    shown(19, 39, needs_20),
    shown(41, 61, needs_20),
    shown(90, 110, needs_20),
  ]
  expect retimed(subtitles) == [(0, 20), (22, 42), (44, 64), (90, 110)]
}

test "a gap is opened, and an overlap removed" {
  expect retimed([shown(0, 20, needs_20), shown(each(18, 21), 60, "Hi")]) == [(0, 20), (22, 60)]
}

test "a subtitle moves onto a cut or away from it, whichever is nearer" {
  subtitles = [shown(100, 140, "Hi")]
  expect retimed(subtitles, [102, 139]) == [(102, 139)]
  expect retimed(subtitles, [105, 135]) == [(99, 141)]
}

test "a subtitle isn't stretched just over a cut to make it readable" {
  expect retimed([shown(100, 118, needs_20)], [100, 118]) == [(100, 118)]
}

test "two speakers who share the screen are left alone" {
  expect retimed([shown(10, 60, "Hi"), shown(10, 60, "Ho")]) == [(10, 60), (10, 60)]
}

test "a subtitle doesn't grow into a long one that isn't its neighbor" {
  subtitles = [shown(0, 100, "A sign"), shown(10, 30, "Hi"), shown(102, 110, needs_20)]
  expect retimed(subtitles) == [(0, 95), (10, 30), (97, 115)]
}

// Here `wordy` needs 34 frames.
fn retimed_briskly(subtitles: [Subtitle]) -> List<(Int, Int)> {
  style = Style {
    ..english,
    max_characters_per_second: 17,
    min_duration_frames: 20,
    max_shift_frames: 12,
  }

  retime(subtitles, Checker(style, 24, [])).map(span => (span.start, span.end))
}

test "an overlap with a sign that isn't a neighbor is removed" {
  subtitles = [shown(0, 100, "A sign"), shown(10, 50, "Hi"), shown(95, 103, wordy)]
  expect retimed_briskly(subtitles) == [(0, 88), (10, 50), (88, 115)]
}

test "a subtitle inside a sign isn't stretched, since that would widen their overlap" {
  expect retimed_briskly([shown(0, 200, "A sign"), shown(50, 58, wordy)]) == [(0, 200), (50, 58)]
}

test "one that covers its neighbor is stretched, since that leaves their overlap as it is" {
  expect retimed_briskly([shown(0, 30, wordy), shown(0, 20, "Hi")]) == [(0, 34), (0, 20)]
}

test "two that start together move together to open a gap" {
  subtitles = [shown(0, 20, "Hi"), shown(21, 60, "Yes"), shown(21, 70, "No")]
  expect retimed_briskly(subtitles) == [(0, 20), (22, 60), (22, 70)]
}

// Either could be cured with a frame of the other's, and the cut leaves them no other.
test "a subtitle that's short of time gives none up, even to cure its neighbor" {
  style = Style { ..english, max_shift_frames: 1, min_gap_frames: 0 }
  subtitles = [shown(0, 19, needs_20), shown(19, 38, needs_20)]
  expect retime(subtitles, Checker(style, 24, [38])) == subtitles.map(each => each.span())
}

test "a short line is squeezed to a flash, unless the style has a least duration" {
  subtitles = [shown(0, 25, "{wordy}!"), shown(27, 55, "No."), shown(57, 70, wordy)]
  squeezed = Scene { subtitles, style: snapping }
  expect squeezed.repaired_times() == [(0, 37), (39, 44), (46, 82)]
  expect squeezed.report().outcome is :repaired

  held = Scene { subtitles, style: Style { ..snapping, min_duration_frames: 20 } }
  expect held.repaired_times() == [(0, 37), (39, 59), (61, 82)]
  expect held.report().problems == [Problem { index: 2, faults: [:too_fast] }]
  expect held.report().passages_to_shorten[0].subtitles[0].excess_characters == 10
}

test "a start that's on a cut stays there, if the end before it can give way as well" {
  subtitles = [shown(100, 200, "Hi."), shown(200, 300, "Yes.")]
  scene = Scene { subtitles, cuts: [200], style: each(snapping, broadcast) }
  expect scene.repaired_times() == [(100, 198), (200, 300)]
  expect scene.report().outcome is :repaired
  expect Scene { ..scene, cuts: [] }.repaired_times() == [(100, 200), (202, 300)]

  no_frame_to_spare = Scene { ..scene, subtitles: [shown(164, 200, wordy), subtitles[1]] }
  expect no_frame_to_spare.repaired_times() == [(164, 200), (202, 300)]
}

test "a start that moves from one cut to another isn't off a cut" {
  style = Style { ..snapping, cut_margin_frames: 0 }
  subtitles = [shown(100, 200, "Hi."), shown(200, 300, "Yes.")]
  expect Scene { subtitles, cuts: [200, 202], style }.repaired_times() == [(100, 200), (202, 300)]
  expect Scene { subtitles, cuts: [200], style }.repaired_times() == [(100, 198), (200, 300)]
}

// Drawn scenes, against a model that's written from the rules and tries every possible timing

type Small = Int where 0 <= it <= 6
type Tiny = Int where 0 <= it <= 3
type Length = Int where 0 <= it <= 12
type CutFrame = Int where 0 <= it <= 24

data Line { delay: Small, duration: Length, letters: Tiny }

// The numbers that a scene is drawn from. They're small, so that it's crowded and quick to try.
data Draw {
  lines: List<Line>,
  cuts: List<CutFrame>,
  min_duration: Tiny,
  min_gap: Length,
  margin: Tiny,
  shift: Tiny,
}

fn Draw.scene(self) -> Scene {
  var start = 0, subtitles = List<Subtitle>()
  for line in @lines {
    start += line.delay
    subtitles.push(shown(start, start + 1 + line.duration, "x".repeat(line.letters)))
  }

  style = Style {
    ..english,
    min_duration_frames: @min_duration,
    min_gap_frames: @min_gap,
    cut_margin_frames: @margin,
    max_shift_frames: @shift,
  }

  Scene { subtitles, cuts: @cuts.map(cut => Int(cut)), style, frame_rate: 24 }
}

fn Scene.first(self, count: Int) -> Scene {
  Scene { ..self, subtitles: @subtitles.first_items(count) }
}

// A drawn scene needs two frames for each letter.
fn Scene.frames_to_read(self, index: Int) -> Int { 2 * @subtitles[index].text.size }

// A crowded scene reaches this limit, as only a huge file reaches the real one.
type SmallLimit = Int where 0 <= it <= 2_000

// This is the search's own answer, which has to be safe without being held back.
fn Scene.retimed(self, limit: Int) -> List<Span> {
  spans = timing_search.best_times(@subtitles, @checker(), limit)
  expect nearest_safe_times(@subtitles, spans, @style.max_shift_frames, @style.min_gap_frames)
    == spans
  spans
}

fn Scene.missing_frames(self, index: Int, span: Span) -> Int {
  max(max(@frames_to_read(index), @style.min_duration_frames) - (span.end - span.start), 0)
}

// Whether each rule is broken, for each subtitle in turn.
fn Scene.broken_rules(self, spans: [Span]) -> List<Bool> {
  var broken = List<Bool>()
  for index, span in spans {
    straddled = @cuts.filter(cut => span.start < cut < span.end)
    broken.extend([
      span.end - span.start < @frames_to_read(index),
      span.end - span.start < @style.min_duration_frames,
      spans.get(index + 1) is some(next) and next.start - span.end < @style.min_gap_frames,
      straddled.any(cut => cut - span.start < @style.cut_margin_frames),
      straddled.any(cut => span.end - cut < @style.cut_margin_frames),
    ])
  }

  broken
}

// The least movement that makes the scene pass, if its first subtitles are at `placed`.
fn Scene.least_movement(self, placed: [Span]) -> Int? {
  if @broken_rules(placed).has(true) { return none }
  next = @subtitles.get(placed.size) else return 0
  shift = @style.max_shift_frames
  var totals = List<Int>()
  for start in next.start - shift..=next.start + shift {
    for end in next.end - shift..=next.end + shift {
      if 0 <= start < end and @least_movement(placed + [Span { start, end }]) is some(rest) {
        totals.push((start - next.start).abs() + (end - next.end).abs() + rest)
      }
    }
  }

  totals.min()
}

test "if any timing passes, the one that moves least is found" (draw: Draw, limit: SmallLimit) {
  scene = draw.scene().first(3)
  least = scene.least_movement([]) else return
  spans = scene.retimed(limit)
  var moved = 0
  for index, subtitle in scene.subtitles {
    moved += (spans[index].start - subtitle.start).abs() + (spans[index].end - subtitle.end).abs()
  }

  expect not scene.broken_rules(spans).has(true)
  expect moved == least
}

test "no rule of timing is broken that wasn't before" (draw: Draw, limit: SmallLimit) {
  scene = draw.scene()
  before = scene.broken_rules(scene.submitted())
  for rule, is_broken in scene.broken_rules(scene.retimed(limit)) {
    expect before[rule] or not is_broken
  }
}

test "no subtitle, and no gap between any two, loses time that it needs" (
  draw: Draw,
  limit: SmallLimit,
) {
  scene = draw.scene()
  (before, after) = (scene.submitted(), scene.retimed(limit))
  for index in 0..before.size {
    expect scene.missing_frames(index, after[index]) <= scene.missing_frames(index, before[index])
  }

  for j in 0..before.size {
    for i in 0..j {
      gap = before[j].start - before[i].end
      if gap >= 0 {
        expect after[j].start - after[i].end >= min(gap, scene.style.min_gap_frames)
      }
    }
  }
}

test "no overlap is widened" (draw: Draw, limit: SmallLimit) {
  scene = draw.scene()
  (before, after) = (scene.submitted(), scene.retimed(limit))
  for j in 0..before.size {
    for i in 0..j {
      expect shared_frames(after[i], after[j]) <= shared_frames(before[i], before[j])
    }
  }
}

// The overlaps, the other faults, the missing frames, the moved frames and the starts that are no
// longer on a cut, in order of importance.
type Score = (Int, Int, Int, Int, Int)

// Scores the first of the scene's subtitles, or all of them. Returns none if the times
// break a rule about what a repair may do.
fn Scene.score(self, before: [Span], spans: [Span]) -> Score? {
  var overlaps = 0, faults = 0, missing = 0, moved = 0, off_cuts = 0
  (was_broken, is_broken) = (@broken_rules(before), @broken_rules(spans))
  for rule in 0..is_broken.size {
    if is_broken[rule] and not was_broken[rule] { return none }
    faults += Int(is_broken[rule])
  }

  for j, span in spans {
    if not 0 <= span.start < span.end { return none }
    if @missing_frames(j, span) > @missing_frames(j, before[j]) { return none }
    missing += @missing_frames(j, span)
    moved += (span.start - before[j].start).abs() + (span.end - before[j].end).abs()
    off_cuts += Int(
      @cuts.any(cut => cut == before[j].start) and @cuts.all(cut => cut != span.start)
    )
    for i in 0..j {
      shared = shared_frames(spans[i], span)
      if span.start < spans[i].start or shared > shared_frames(before[i], before[j]) { return none }
      overlaps += Int(shared > 0)
      (old_gap, gap) = (before[j].start - before[i].end, span.start - spans[i].end)
      if 0 <= old_gap and gap < old_gap and gap < @style.min_gap_frames { return none }
    }

    faults -= Int(j > 0 and span.start < spans[j - 1].end)  // It's been counted as an overlap.
  }

  (overlaps, faults, missing, moved, off_cuts)
}

// Tries every timing that begins with `placed`, latest first, and keeps the first of the best. More
// subtitles can only add to a score, so it gives up on a beginning that's no better than that.
fn Scene.try_timings(self, before: [Span], placed: [Span], edit best: (Score, List<Span>)?) {
  score = @score(before, placed) else return
  if best is some((best_score, _)) and best_score <= score { return }
  next = before.get(placed.size) else {
    best = (score, copy placed)
    return
  }

  shift = @style.max_shift_frames
  for start in reverse next.start - shift..=next.start + shift {
    for end in reverse next.end - shift..=next.end + shift {
      @try_timings(before, placed + [Span { start, end }], edit best)
    }
  }
}

fn Scene.expect_best_timing(self) {
  var best: (Score, List<Span>)? = none
  @try_timings(@submitted(), [], edit best)
  expect retime(@subtitles, @checker()) == best?.1
}

test "no other timing is better, even when a fault has to stay" (draw: Draw) {
  // The model can try more subtitles if each has fewer frames to choose from.
  draw.scene().first(6 - draw.shift).expect_best_timing()
}

// Drawn scenes lean toward ties and limits. These are spread evenly, and are always crowded.
test "no other timing is better in a pile of subtitles" (seed: u64) {
  var rng = random.new(seed)
  shift = 1 + rng.below(3)
  lines = List.filled_by(6 - shift, _ => Line {
    delay: rng.below(5),
    duration: rng.below(13),
    letters: rng.below(4),
  })

  Draw {
    lines,
    cuts: List.filled_by(rng.below(4), _ => CutFrame(rng.below(20))),
    min_duration: rng.below(4),
    min_gap: rng.below(each(4, 13)),
    margin: rng.below(4),
    shift,
  }.scene().expect_best_timing()
}

test "no other timing is better when many subtitles start on cuts" (seed: u64) {
  var rng = random.new(seed), lines = List<Line>(), cuts = List<CutFrame>(), start = 0
  shift = 1 + rng.below(3)
  for _ in 0..5 - shift {
    line = Line { delay: rng.below(7), duration: rng.below(8), letters: rng.below(4) }
    lines.push(line)
    start += line.delay
    if rng.below(3) > 0 { cuts.push(start) }
  }

  Draw { lines, cuts, min_duration: 0, min_gap: rng.below(4), margin: rng.below(4), shift }.scene()
    .expect_best_timing()
}

// The search's limit

test "past the limit, a sign keeps its end, and a line still moves out from under it" {
  subtitles = [shown(0, 100, "A sign"), shown(10, 30, "Hi"), shown(97, 107, needs_20)]
  spans = timing_search.best_times(subtitles, Checker(english, 24, []), limit: 0)
  expect spans.map(span => (span.start, span.end)) == [(0, 100), (10, 30), (100, 112)]
}

test "past the limit, a line still keeps its gap after a sign" {
  (start, earliest) = each((100, 100), (101, 101), (104, 102))
  subtitles = [shown(0, 100, "A sign"), shown(10, 30, "Hi"), shown(start, 110, needs_20)]
  spans = timing_search.best_times(subtitles, Checker(english, 24, []), limit: 0)
  expect spans.map(span => (span.start, span.end)) == [(0, 100), (10, 30), (earliest, 115)]
}

test "slight overlaps are mended just as well when the film has a sign" {
  checker = Checker(Style { ..english, max_shift_frames: 24 }, 24, [])

  // In each three lines, the first has to give up 20 frames to the last.
  lines = List.filled_by(600, index => {
    (start, end, text) = [(0, 37, "Hi"), (36, 43, "Hi"), (42, 61, "Seventeen letters")][index % 3]
    shown(start + index / 3 * 60, end + index / 3 * 60, text)
  })

  sign = [shown(20_000, 20_200, "A sign"), shown(20_010, 20_030, "Hi"), shown(20_040, 20_060, "Ho")]
  (with_sign, without) = (retime(lines + sign, checker), retime(lines, checker))
  for index, span in without { expect with_sign[index] == span }
}

test "overlaps that are removed use up none of the limit" (draw: Draw) {
  var scene = draw.scene().first(6)

  // A line that may last less than the least gap does use some, to keep its two neighbors apart.
  for index in 1..scene.subtitles.size - 1 {
    span = scene.subtitles[index].span()
    needed = max(max(scene.frames_to_read(index), scene.style.min_duration_frames), 1)
    shortest = min(needed, span.end - span.start)
    scene.style.min_gap_frames = min(scene.style.min_gap_frames, shortest)
  }

  (lines, checker) = (scene.subtitles, scene.checker())
  alone = retime(lines, checker)
  if any i in 1..alone.size { alone[i - 1].end > alone[i].start } { return }

  // The limit is just enough for the two lines under this sign.
  subtitles = lines + [shown(100, 200, "A sign"), shown(110, 130, "Hi"), shown(199, 205, needs_20)]
  choices = 2 * draw.shift + 1
  limit = 2 * choices * (choices - 1)
  expect timing_search.best_times(subtitles, checker, limit) == retime(subtitles, checker)
}
