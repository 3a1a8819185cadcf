// Times as SRT and WebVTT write them, and the frames that they stand for. They're counted in
// milliseconds.
import ./subtitles { FrameRate }

// A rate's units are thousandths of a frame a second, so a millisecond is `rate.units` millionths
// of a frame.
const million = 1_000_000

// This is beyond the last frame at any rate.
const max_hours = 1_000_000

// Whether the frame is the one nearest the time, with a half going up.
pub spec fn is_on_frame(time: Int, frame: Int, rate: FrameRate) -> Bool {
  -million <= 2 * (time * rate.units - frame * million) < million
}

pub fn frame_at(time: Int, rate: FrameRate) -> Int {
  claim is_on_frame(time, result, rate)

  (time * rate.units + million / 2).floor_div(million)
}

// The nearest millisecond, with a half going up.
pub fn time_of(frame: Int, rate: FrameRate) -> Int {
  claim -rate.units <= 2 * (frame * million - result * rate.units) < rate.units
  claim is_on_frame(result, frame, rate)

  (2 * frame * million + rate.units).floor_div(2 * rate.units)
}

pub type TimeError = malformed | too_late

// Reads a time such as "01:02:03,456" or "02:03.456".
pub fn parse(written: [u8]) -> Int {
  if written.size < "02:03.456".size { fail TimeError.malformed }
  at = written.size - "02:03.456".size
  (front, rest) = (written[..at], written[at..])
  if rest[2] != ':' or rest[5] is not ',' | '.' { fail TimeError.malformed }
  minutes = rest[..2].parse_digits_max(10, 59) else fail TimeError.malformed
  seconds = rest[3..5].parse_digits_max(10, 59) else fail TimeError.malformed
  milliseconds = rest[6..].parse_digits(10) else fail TimeError.malformed
  ((parse_hours(front) * 60 + minutes) * 60 + seconds) * 1_000 + milliseconds
}

fn parse_hours(front: [u8]) -> Int {
  if front.is_empty() { return 0 }
  digits = front.strip_suffix(":") else fail TimeError.malformed
  if digits.is_empty() or not digits.all(c => c.is_digit()) { fail TimeError.malformed }
  digits.parse_digits_max(10, max_hours) else fail TimeError.too_late
}

// Writes a time with hours, and with the comma or full stop of the one that it replaces.
pub fn format(time: Int, replaced: Str) -> Text {
  (hours, minutes, seconds) = (time / 3_600_000, time / 60_000 % 60, time / 1_000 % 60)
  clock = "{hours.zero_pad(2)}:{minutes.zero_pad(2)}:{seconds.zero_pad(2)}"
  "{clock}{if replaced.has(',') { "," } else { "." }}{(time % 1_000).zero_pad(3)}"
}
