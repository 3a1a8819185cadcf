// Finding the passages that a person must shorten.
import ./faults { Checker }
import ./promises { needs_shortening }
import ./reading
import ./subtitles { Subtitle }

// At least `excess_characters` have to go. It can take more, if the rest don't break well.
pub data Overlong { index: Int, text: Text, excess_characters: Int }

// A run of overlong subtitles with less than a second between them, which are best reworded
// together.
pub data Passage { start: Int, end: Int, subtitles: List<Overlong> }

spec fn lists(passages: [Passage], index: Int) -> Bool {
  passages.any(passage => passage.subtitles.any(overlong => overlong.index == index))
}

// The passages have just the subtitles that are too fast or don't fit, each with its own text.
pub spec fn lists_every_overlong(
  passages: [Passage],
  subtitles: [Subtitle],
  checker: Checker,
) -> Bool {
  (every passage in passages {
    every overlong in passage.subtitles {
      0 <= overlong.index < subtitles.size
        and needs_shortening(subtitles, overlong.index, checker)
        and overlong.text == subtitles[overlong.index].text
    }
  })
    and every i in 0..subtitles.size {
      if needs_shortening(subtitles, i, checker) { lists(passages, i) }
    }
}

pub fn to_shorten(repaired: [Subtitle], checker: Checker) -> List<Passage> {
  claim lists_every_overlong(result, repaired, checker)

  var passages = List<Passage>()
  for index, subtitle in repaired {
    excess_characters = excess(subtitle, checker)
    if excess_characters == 0 { continue }

    overlong = Overlong { index, text: subtitle.text, excess_characters }
    if edit passages.last() is some(passage) and passage.runs_into(index, subtitle, checker) {
      passage.end = max(passage.end, subtitle.end)
      passage.subtitles.push(overlong)
    } else {
      passages.push(Passage { start: subtitle.start, end: subtitle.end, subtitles: [overlong] })
    }
  }

  passages
}

fn Passage.runs_into(self, index: Int, subtitle: Subtitle, checker: Checker) -> Bool {
  is_within_a_second = (subtitle.start - @end) * 1_000 < checker.frame_rate.units
  is_within_a_second and @subtitles.last()?.index == index - 1
}

// Returns 0 if the subtitle fits on the screen, and can be read in its time.
fn excess(subtitle: Subtitle, checker: Checker) -> Int {
  style = checker.style
  characters = reading.character_count(subtitle.text, checker.lines.markup)
  frames = subtitle.end - subtitle.start
  readable =
    reading.readable_characters(frames, checker.frame_rate, style.max_characters_per_second)
  if checker.lines.fits(subtitle.text) { return max(characters - readable, 0) }

  // A line break counts as a character, but takes no room.
  room = style.max_lines * (style.max_line_length + 1) - 1
  max(characters - min(readable, room), 1)
}
