// Timed subtitles, as a translator submits them.
import json { Json }

// Frames per second, such as 25 or 23.976.
pub type FrameRate = Decimal(3) where 1 <= it <= 1_000

pub const max_subtitles = 10_000
pub const max_text_bytes = 2_000

pub const last_frame = 1_000_000_000
pub type Frame = Int where 0 <= it <= last_frame

// A subtitle is shown from the frame `start` up to, but not including, the frame `end`.
pub data Span { start: Int, end: Int }

// The text has a line feed between its lines.
pub data Subtitle { start: Int, end: Int, text: Text }
  where 0 <= start < end, "must start at frame 0 or later, and end after it starts"

pub Subtitle is Json

pub fn Subtitle.span(self) -> Span { Span { start: @start, end: @end } }

// Whether there's a cut, and the span has frames on both sides of it.
pub fn Span.straddles(self, cut: Int?) -> Bool { cut is some(frame) and @start < frame < @end }

// How many frames the two spans have in common.
pub fn Span.overlap(self, other: Span) -> Int {
  max(min(@end, other.end) - max(@start, other.start), 0)
}

pub fn is_in_order(subtitles: [Subtitle]) -> Bool {
  every i in 1..subtitles.size { subtitles[i - 1].start <= subtitles[i].start }
}
