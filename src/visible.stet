// What a viewer sees of a text. Marks of direction, soft hyphens and the like can't be seen.
// Callers strip the text's tags first.
import unicode

// A letter and its accent are one character, and so is an emoji that's joined from several.
pub fn length(text: Str) -> Int {
  var count = 0
  for character in unicode.graphemes(text) {
    count += Int(not character.chars.all(unicode.is_default_ignorable))
  }

  count
}

expect length(each("caf\u{e9}", "cafe\u{301}", "\u{200f}ca\u{ad}fe")) == 4
expect length("\u{1f469}\u{200d}\u{1f680}") == 1

pub fn part(text: Str) -> Text {
  var seen = ""
  for c in text.chars {
    if not unicode.is_default_ignorable(c) { seen.push_char(c) }
  }

  seen
}

pub fn is_blank(text: Str) -> Bool {
  text.chars.all(c => c.is_space() or unicode.is_default_ignorable(c))
}
