// Drawn submissions in several languages, for the server's tests.
import ./clients { SentFile }
import ./samples { english, shown }
import ./style { Style }
import ./subtitles { FrameRate, Subtitle }

// Each language has a different style, and one tag is the start of another.
pub table Language | tag: Str | speed: Int | line_length: Int | shift: Int | snap: Int {
  english          | "EN"     | 12         | 20               | 5          | 0
  portuguese       | "pt"     | 20         | 14               | 2          | 12
  brazilian        | "pt-BR"  | 8          | 30               | 7          | 4
}

pub fn Language.style(self) -> Style {
  Style {
    ..english,
    max_characters_per_second: @speed,
    max_line_length: @line_length,
    max_shift_frames: @shift,
    snap_frames: @snap,
  }
}

pub type Frames = Int where 0 <= it <= 60
pub type Distance = Int where 0 <= it <= 8
pub type DrawnLines = List<(Frames, Frames, Distance)> where it.size <= 6

pub data DrawnFile {
  language: Language,
  frame_rate: FrameRate,
  cuts: List<Frames>,
  lines: DrawnLines,  // Each has a delay, a duration and a count of words.
  distance: Distance?,
}

pub fn DrawnFile.subtitles(self) -> List<Subtitle> {
  words = "We walked to the old station at noon".words().list()
  var start = 0, subtitles = List<Subtitle>()
  for (delay, duration, word_count) in @lines {
    start += delay
    subtitles.push(shown(start, start + 1 + duration, words[..word_count].join(" ")))
  }

  subtitles
}

pub fn DrawnFile.sent(self) -> SentFile {
  SentFile {
    language: @language.tag,
    frame_rate: @frame_rate,
    cuts: @cuts.map(cut => Int(cut)),
    subtitles: @subtitles(),
    max_shift_frames: @distance,
  }
}
