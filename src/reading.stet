// How long a text takes to read.
import ./style { ReadingSpeed }
import ./subtitles { FrameRate }
import ./tags { Markup }
import ./visible

// Counts the characters that a viewer sees, with one space between each pair of words. So the count
// is the same wherever the lines break.
pub fn character_count(text: Str, markup: Markup) -> Int {
  var count = 0
  for word in tags.strip(text, markup).words() {
    length = visible.length(word)
    if length > 0 { count += Int(count > 0) + length }
  }

  count
}

expect character_count(each("It is so", "It is\nso", " It  is \r\nso\n"), :common) == 8
expect character_count(each("caf\u{e9}", "cafe\u{301}"), :common) == 4

// Characters per second are `characters * rate / frames`, and a rate's units are thousandths.
pub spec fn is_readable(characters: Int, frames: Int, rate: FrameRate, speed: Int) -> Bool {
  characters * rate.units <= speed * frames * 1_000
}

// The fewest frames in which a viewer can read this many characters.
pub fn frames_to_read(characters: Int, rate: FrameRate, speed: ReadingSpeed) -> Int {
  claim is_readable(characters, result, rate, speed)
  claim not is_readable(characters, result - 1, rate, speed)

  (characters * rate.units).ceil_div(speed * 1_000)
}

expect frames_to_read(17, 24, 17) == 24
expect frames_to_read(18, 24, 17) == 26
expect frames_to_read(40, 29.97, 20) == 60

// The most characters that a viewer can read in this many frames.
pub fn readable_characters(frames: Int, rate: FrameRate, speed: ReadingSpeed) -> Int {
  claim is_readable(result, frames, rate, speed)
  claim not is_readable(result + 1, frames, rate, speed)

  (speed * frames * 1_000).floor_div(rate.units)
}

expect readable_characters(25, 24, 17) == 17
expect readable_characters(26, 24, 17) == 18
