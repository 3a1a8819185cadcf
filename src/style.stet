// A language's reading and timing rules.
import json { Json }

// A tag such as "fr", "pt-BR" or "en-children".
pub type LanguageTag = Text where is_language_tag(it), "must be a language tag, such as pt-BR"

fn is_language_tag(text: Str) -> Bool {
  2 <= text.size <= 35 and text.bytes.all(c => c.is_letter() or c.is_digit() or c == '-')
}

expect is_language_tag(each("fr", "pt-BR", "es-419"))
expect not is_language_tag(each("", "f", "pt BR", "français"))

pub type ReadingSpeed = Int where 1 <= it <= 100
pub type LineLength = Int where 1 <= it <= 200
pub type LineCount = Int where 1 <= it <= 4
pub type FrameCount = Int where 0 <= it <= 1_000
pub type SnapFrames = Int where 0 <= it <= 12

// The search for new times takes work in proportion to the square of this.
pub type Shift = Int where 0 <= it <= 60

pub type ListedWord = Text where is_one_word(it), "must be one word of up to 100 bytes"
pub type WordList = List<ListedWord> where it.size <= 2_000

fn is_one_word(text: Str) -> Bool {
  1 <= text.size <= 100 and not text.bytes.any(c => c.is_space())
}

pub data Style {
  max_characters_per_second: ReadingSpeed,
  max_line_length: LineLength,
  max_lines: LineCount = 2,
  min_duration_frames: FrameCount = 0,
  min_gap_frames: FrameCount,
  cut_margin_frames: FrameCount,
  max_shift_frames: Shift,
  snap_frames: SnapFrames = 0,    // A time that misses a cut by no more than this is put on it.
  no_break_after: WordList = [],  // The words that shouldn't end a line.
}

pub Style is Json
