// Sample values that several modules' tests share.
import random
import unicode
import ./style { Style }
import ./subtitles { Subtitle }

pub const english = Style {
  max_characters_per_second: 12,
  max_line_length: 20,
  min_gap_frames: 2,
  cut_margin_frames: 6,
  max_shift_frames: 5,
  no_break_after: ["a", "the", "to", "Mr."],
}

pub const broadcast = Style {
  max_characters_per_second: 17,
  max_line_length: 42,
  min_gap_frames: 2,
  cut_margin_frames: 12,
  max_shift_frames: 12,
  no_break_after: ["the", "to"],
}

pub const snapping = Style { ..broadcast, snap_frames: 3 }

// At 17 characters a second, this needs 34 frames at 24 a second, and 36 at 25.
pub const wordy = "Much too fast to be read"

pub fn shown(start: Int, end: Int, text: Str) -> Subtitle { Subtitle { start, end, text } }

pub fn pick<T: Copy>(edit rng: random.Rng, choices: [T]) -> T { choices[rng.below(choices.size)] }

// Every character that has this Unicode property.
pub fn marks_with(property: Str) -> List<Char> {
  var marks = List<Char>()
  for range in (unicode.property_ranges(property) else panic("no such property")).chunks(2) {
    for code in range[0]..=range[1] { marks.push(Char.of(u32(code)) else panic("not a character")) }
  }

  marks
}
