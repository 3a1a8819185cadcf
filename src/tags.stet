// Tags such as <i>, <font color="red"> and {\an8}, which a player obeys and doesn't show.
import ./visible

// WebVTT has all the common tags. It also takes anything in angle brackets for one, and has
// escapes.
pub type Markup = common | webvtt

const fixed_tags: List<Text> = ["<i>", "</i>", "<b>", "</b>", "<u>", "</u>", "<font>", "</font>"]

// These tags run from their opening to the first closer, if that's on the same line.
table OpenEnded | opening: Str | closer: u8 {
  font          | "<font "     | '>'
  braces        | `{\`         | '}'
  angle         | "<"          | '>'
}

fn OpenEnded.is_in(self, markup: Markup) -> Bool { self is not :angle or markup is :webvtt }

table Escape | written: Str | meaning: Str {
  amp        | "&amp;"      | "&"
  lt         | "&lt;"       | "<"
  gt         | "&gt;"       | ">"
  nbsp       | "&nbsp;"     | "\u{a0}"
  lrm        | "&lrm;"      | "\u{200e}"
  rlm        | "&rlm;"      | "\u{200f}"
}

fn leading_escape(rest: [u8], markup: Markup) -> Escape? {
  if markup is not :webvtt or rest.first() != '&' { return none }
  Escape.all.first_where(escape => rest.starts_with(escape.written))
}

fn begins_with(line: [u8], prefix: Str) -> Bool {
  line.first_items(prefix.size).equals_no_case_ascii(prefix)
}

// The size of the tag that the rest of a line begins with, if it does.
fn tag_size(rest: [u8], markup: Markup) -> Int? {
  if rest.first() is not some('<' | '{') { return none }
  if fixed_tags.first_where(tag => begins_with(rest, tag)) is some(tag) { return tag.size }
  kind =
    try OpenEnded.all.first_where(each => each.is_in(markup) and begins_with(rest, each.opening))
  (try rest.find(kind.closer)) + 1
}

// Whether each byte of the text is part of a tag.
fn tagged_bytes(text: Str, markup: Markup) -> List<Bool> {
  var is_tagged = List.filled(text.size, false), at = 0
  for line in text.split('\n') {
    line_end = at + line.size
    while at <= line_end {
      if tag_size(text.bytes[at..line_end], markup) is some(size) {
        is_tagged[at..at + size].fill(true)
        at += size
      } else {
        at += 1
      }
    }
  }

  is_tagged
}

// Returns the text without its tags, and with each escape as the character that it stands for.
// Don't strip a text twice, since "<<i>b>" shows "<b>".
pub fn strip(text: Str, markup: Markup) -> Text {
  is_tagged = tagged_bytes(text, markup)
  var kept = List<u8>(), at = 0
  while at < text.size {
    if is_tagged[at] {
      at += 1
    } else if leading_escape(text.bytes[at..], markup) is some(escape) {
      kept.extend(escape.meaning)
      at += escape.written.size
    } else {
      kept.push(text[at])
      at += 1
    }
  }

  kept.into_text() else panic("a tag or an escape begins and ends with ASCII")
}

// Splits a text at the spaces and line breaks that aren't inside a tag. So each word has its tags,
// and a tag that's set off by spaces is a word by itself.
pub fn words(text: Str, markup: Markup) -> List<Str> {
  claim result.flat_map(word => word.word_list()) == text.word_list()

  is_tagged = tagged_bytes(text, markup)
  var found = List<Str>(), start = 0
  for at, byte in text.bytes {
    invariant start <= at
    invariant found.flat_map(word => word.word_list()) + text.bytes[start..].word_list()
      == text.word_list()

    if not byte.is_space() or is_tagged[at] { continue }
    prove text.bytes[start..] == text.bytes[start..at] + [byte] + text.bytes[at + 1..]
    if start < at { found.push(text[start..at]) }
    start = at + 1
  }

  if start < text.size { found.push(text[start..]) }
  found
}

// Whether the word has a voice, such as <v Ann> or <v.loud Ann>, with nothing to be seen before it.
pub fn starts_with_voice(word: Str, markup: Markup) -> Bool {
  if markup is not :webvtt { return false }
  var at = 0
  while at < word.size {
    rest = word.bytes[at..]
    size = tag_size(rest, markup)
    if size is not none and rest.starts_with("<v") and rest[2] is ' ' | '\t' | '.' | '>' {
      return visible.part(strip(word[..at], markup)).is_empty()
    }

    at += size else 1
  }

  false
}

// For each of a text's words, the position of the first that can share a line with it. An opening
// that was left as text would become a tag if a later closer were brought onto its line.
pub fn earliest_line_starts(words: [Str], markup: Markup) -> List<Int> {
  var starts = List<Int>(), earliest = 0, after_opening = List.filled(OpenEnded.all.size, 0)
  for position, word in words {
    for index, kind in OpenEnded.all {
      if not kind.is_in(markup) { continue }
      if word.bytes.has(kind.closer) { earliest = max(earliest, after_opening[index]) }
      if kind.is_left_open_by(word, markup) { after_opening[index] = position + 1 }
    }

    starts.push(earliest)
  }

  starts
}

fn OpenEnded.is_left_open_by(self, word: Str, markup: Markup) -> Bool {
  word.bytes.has(@opening[0]) and tagged_bytes("{word} {Char(@closer)}", markup)[word.size]
}
