import random
import ./repair { Problem, Repair, Report }
import ./samples { broadcast, english, shown, snapping, wordy }
import ./scenes { Scene, shared_frames }
import ./style { Style }

const too_long = "We walked all the way back to the old station."

// The style `snapping` allows a shift of 12 frames and a snap of 3, and needs a gap of 2. There
// are 25 frames a second, so `wordy` needs 36.
fn report_on(subtitles: [Subtitle], cuts: [Int], style: Style = snapping) -> Report {
  Scene { subtitles, cuts, style }.report()
}

fn snapped(subtitles: [Subtitle], cuts: [Int], style: Style = snapping) -> List<(Int, Int)> {
  Scene { subtitles, cuts, style }.repaired_times()
}

test "a start and an end that just miss cuts are put on them, which fixes no fault" {
  (before, after) = (shown(102, 200, too_long), shown(100, 203, too_long.replace("way ", "way\n")))
  expect report_on([before], [100, 203]) == Report {
    outcome: :repaired,
    subtitles: [after],
    repairs: [Repair { index: 0, before, after, fixed: [:line_too_long] }],
  }
}

test "a time that misses by more than snap_frames stays" {
  expect snapped([shown(104, 200, too_long)], [100, 204]) == [(104, 200)]
  expect snapped([shown(102, 200, too_long)], [100, 203], broadcast) == [(102, 200)]
}

test "the nearest cut is taken, once, and a time that's on a cut stays" {
  expect snapped([shown(103, 200, too_long)], [100, 101, 202, 203]) == [(101, 202)]
  expect snapped([shown(100, 200, too_long)], [98, 100, 200, 202]) == [(100, 200)]
}

test "a subtitle that's only snapped is listed with nothing fixed" {
  before = shown(302, 350, "Yes.")
  expect report_on([shown(100, 200, too_long), before], [300]).repairs[1]
    == Repair { index: 1, before, after: shown(300, 350, "Yes."), fixed: [] }
}

test "like a rebroken subtitle, a snapped one lists a gap that the next one mended" {
  (text, cut) = each((too_long, 0), ("Hi.", 98))
  report = report_on([shown(100, 200, text), shown(200, 300, "Yes.")], [cut])
  expect report.repairs[0].after.end == 200 and report.repairs[0].fixed.has(:gap_too_small)
}

test "it's the new times that are snapped" {
  subtitles = [shown(100, 130, wordy)]
  expect snapped(subtitles, [138], broadcast) == [(100, 136)]
  expect snapped(subtitles, [138]) == [(100, 138)]
  expect report_on(subtitles, [138]).repairs[0].fixed == [:too_fast]
}

test "a passage to shorten has the snapped times" {
  report = report_on([shown(102, 200, "m".repeat(43))], [100, 203])
  expect report.problems == [Problem { index: 0, faults: [:line_too_long] }]
  expect report.passages_to_shorten.map(each => (each.start, each.end)) == [(100, 203)]
}

test "a file that passes isn't snapped" {
  subtitles = [shown(102, 200, "Yes.")]
  expect report_on(subtitles, [100, 203]) == Report { outcome: :passed, subtitles }
}

test "a snap stays within the distance of the submitted time" {
  expect snapped([shown(100, 126, wordy)], [138]) == [(100, 138)]
  expect snapped([shown(100, 125, wordy)], [138]) == [(100, 136)]

  (max_shift_frames, times) = each((0, (102, 200)), (2, (100, 200)), (3, (100, 203)))
  expect snapped([shown(102, 200, too_long)], [100, 203], Style { ..snapping, max_shift_frames })
    == [times]
}

test "a snap that would narrow a gap or make an overlap is left out, and the other is made" {
  (start, new_start) = each((202, 202), (203, 203), (204, 203))
  subtitles = [shown(102, 200, too_long), shown(start, 300, "Yes.")]
  expect snapped(subtitles, [100, 203], Style { ..snapping, cut_margin_frames: 0 })
    == [(100, 200), (new_start, 300)]
}

test "of two snaps to one cut the start wins, unless no gap is needed" {
  subtitles = [shown(100, 198, too_long), shown(202, 300, "Yes.")]
  expect snapped(subtitles, [200]) == [(100, 198), (200, 300)]
  expect snapped(subtitles, [200], Style { ..snapping, min_gap_frames: 0 })
    == [(100, 200), (200, 300)]
}

test "a snap keeps the gap after a sign that isn't a neighbor" {
  (end, start) = each((200, 202), (198, 200))
  subtitles = [shown(0, end, too_long), shown(50, 90, "Hi"), shown(start, 300, "Yes.")]
  expect snapped(subtitles, [200]) == [(0, end), (50, 90), (start, 300)]
}

test "a sign is snapped, but not a line under it, since that would widen their overlap" {
  expect snapped([shown(2, 200, too_long), shown(52, 90, "Hi")], [0, 50, 92, 203])
    == [(0, 203), (52, 90)]
}

test "a snap doesn't bring back a small gap or an overlap that was mended" {
  (first, start) = each((shown(164, 200, wordy), 200), (shown(100, 200, "Hi."), 201))
  subtitles = [first, shown(start, 300, "Yes.")]
  expect snapped(subtitles, [200]) == [(first.start, 200), (202, 300)]
  expect report_on(subtitles, [200]).outcome is :repaired

  style = Style { ..snapping, min_gap_frames: 0, cut_margin_frames: 0 }
  expect snapped([shown(100, 202, "Hi."), shown(200, 300, "Yes.")], [200], style)
    == [(100, 200), (200, 300)]
  expect snapped([shown(166, 202, wordy), shown(200, 300, "Yes.")], [200], style)
    == [(166, 202), (202, 300)]
}

test "a snap doesn't widen an overlap that the repair reduced" {
  expect snapped([shown(100, 240, "Hi."), shown(200, 300, "Yes.")], [205, 243])
    == [(100, 240), (205, 300)]
}

test "a snap doesn't narrow a gap that the repair opened, after a sign or only in part" {
  expect snapped([shown(0, 200, "A sign"), shown(150, 200, "Hi."), shown(200, 300, "Yes.")], [202])
    == [(0, 200), (150, 200), (202, 300)]
  expect snapped([shown(0, 36, wordy), shown(25, 100, "Yes.")], [37]) == [(0, 36), (37, 100)]
}

// A small, crowded scene with many cuts.
fn draw_scene(edit rng: random.Rng) -> Scene {
  var start = 0, subtitles = List<Subtitle>()
  spread = 2 + rng.below(16)
  for _ in 0..rng.below(7) {
    start += rng.below(spread)
    subtitles.push(shown(start, start + 1 + rng.below(12), "x".repeat(rng.below(4))))
  }

  style = Style {
    ..english,
    min_duration_frames: rng.below(4),
    min_gap_frames: rng.below(5),
    cut_margin_frames: rng.below(5),
    max_shift_frames: rng.below(4),
    snap_frames: rng.below(5),
  }

  Scene { subtitles, cuts: List.filled_by(rng.below(12), _ => rng.below(start + 16)), style }
}

fn Scene.unsnapped(self) -> Report {
  Scene { ..self, style: Style { ..@style, snap_frames: 0 } }.report()
}

// Whether the whole file keeps the rules in NOTES.md that must always hold.
fn Scene.keeps_rules(self, after: [Subtitle]) -> Bool {
  before = @subtitles
  for j, moved in after {
    distance = max((moved.start - before[j].start).abs(), (moved.end - before[j].end).abs())
    if distance > @style.max_shift_frames { return false }
    if j > 0 and moved.start < after[j - 1].start { return false }
  }

  not @is_more_crowded(before, after)
}

// Whether any two subtitles share more frames, or have their gap narrowed to less than the least.
fn Scene.is_more_crowded(self, before: [Subtitle], after: [Subtitle]) -> Bool {
  for j, moved in after {
    for i in 0..j {
      shared = shared_frames(after[i].span(), moved.span())
      if shared > shared_frames(before[i].span(), before[j].span()) { return true }
      (old_gap, gap) = (before[j].start - before[i].end, moved.start - after[i].end)
      if 0 <= old_gap and gap < old_gap and gap < @style.min_gap_frames { return true }
    }
  }

  false
}

// Whether `after` is more crowded than `before`, or has any fault that it doesn't.
fn Scene.is_worse(self, before: [Subtitle], after: [Subtitle]) -> Bool {
  checker = @checker()
  @is_more_crowded(before, after) or any j in 0..after.size {
    checker.faults(after, j).any(fault => not checker.faults(before, j).has(fault))
  }
}

// Walks from the frame, a `step` at a time, and stops at the first cut. With no cut, it stays.
fn Scene.walk_to_cut(self, frame: Int, step: Int) -> Int {
  for distance in 0..=@style.snap_frames {
    if @cuts.has(frame + step * distance) { return frame + step * distance }
  }

  frame
}

// A slow model, which makes each snap in turn, judges the whole file, and takes back a bad one.
fn Scene.model(self) -> List<Subtitle> {
  unsnapped = @unsnapped()
  if unsnapped.outcome is :passed { return @subtitles }
  var kept = copy unsnapped.subtitles
  for step in [-1, 1] {
    for index in 0..kept.size {
      var tried = copy kept
      edit time = if step < 0 { tried[index].start } else { tried[index].end }
      time = @walk_to_cut(time, step)
      if @keeps_rules(tried) and not @is_worse(unsnapped.subtitles, tried) { kept = tried }
    }
  }

  kept
}

test "every snap that does no harm is made, and no other" (seed: u64) {
  var rng = random.new(seed)
  for _ in 0..20 {
    scene = draw_scene(edit rng)
    expect scene.report().subtitles == scene.model()
  }
}

test "snaps change no problem, and nothing that was fixed" (seed: u64) {
  var rng = random.new(seed)
  for _ in 0..20 {
    scene = draw_scene(edit rng)
    (found, expected) = (scene.report(), scene.unsnapped())
    expect found.outcome == expected.outcome and found.problems == expected.problems
    for plain in expected.repairs {
      expect found.repairs.first_where(each => each.index == plain.index)?.fixed == plain.fixed
    }
  }
}
