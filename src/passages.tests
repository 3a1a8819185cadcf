import ./samples { english, shown }

fn passages_in(subtitles: [Subtitle]) -> List<Passage> {
  to_shorten(subtitles, Checker(english, 24, []))
}

test "a subtitle says how much has to go, for its time or for the screen" {
  (frames, text, excess_characters) = each(
    (13, "Ten a side", 4),
    (500, "There is far too much here for two short lines", 5),
    (60, "There is far too much here for two short lines", 16),
    (500, "Antidisestablishmentarian", 1),
  )

  expect passages_in([shown(0, frames, text)]) == [
    Passage { start: 0, end: frames, subtitles: [Overlong { index: 0, text, excess_characters }] },
  ]
}

test "a passage ends at a subtitle that's fine, or at a pause of a second" {
  passages = passages_in([
    shown(0, 10, "Much too fast"),
    shown(33, 40, "Much too fast"),
    shown(64, 70, "Much too fast"),
    shown(72, 76, "Hi"),
    shown(78, 80, "Much too fast"),
  ])

  expect passages.map(passage => (passage.start, passage.end, passage.subtitles.size))
    == [(0, 40, 2), (64, 70, 1), (78, 80, 1)]
}

test "a subtitle is listed just when it's too fast or doesn't fit" (text: Text, frames: u8) {
  subtitles = [shown(0, Int(frames) + 1, text)]
  faults = Checker(english, 24, []).faults(subtitles, 0)
  expect passages_in(subtitles).is_empty()
    != faults.any(fault => fault is :too_fast | :line_too_long | :too_many_lines)
}

type Pause = Int where 0 <= it <= 30
data Line { pause: Pause, is_overlong: Bool }

test "overlong subtitles share a passage just when they're close neighbors" (lines: List<Line>) {
  var subtitles = List<Subtitle>(), runs = List<List<Int>>(), end = 0
  for index, line in lines {
    start = end + line.pause
    end = start + 10
    subtitles.push(shown(start, end, if line.is_overlong { "Too fast" } else { "Hello" }))
    if not line.is_overlong { continue }
    if index == 0 or not lines[index - 1].is_overlong or line.pause >= 24 { runs.push([]) }
    runs[runs.size - 1].push(index)
  }

  expect passages_in(subtitles) == runs.map(run => Passage {
    start: subtitles[run[0]].start,
    end: subtitles[run[run.size - 1]].end,
    subtitles: run.map(index => Overlong { index, text: "Too fast", excess_characters: 3 }),
  })
}
