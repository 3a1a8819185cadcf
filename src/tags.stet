// Tags such as <i>, <font color="red"> and {\an8}, which a player obeys and doesn't show.

const fixed_tags: List<Text> = ["<i>", "</i>", "<b>", "</b>", "<u>", "</u>", "<font>", "</font>"]

// These tags run from their opening to the first closer, if that's on the same line.
table OpenEnded | opening: Str | closer: u8 {
  font          | "<font "     | '>'
  braces        | `{\`         | '}'
}

fn begins_with(line: [u8], prefix: Str) -> Bool {
  line.first_items(prefix.size).equals_no_case_ascii(prefix)
}

// The size of the tag that the rest of a line begins with, if it does.
fn tag_size(rest: [u8]) -> Int? {
  if rest.first() is not some('<' | '{') { return none }
  if fixed_tags.first_where(tag => begins_with(rest, tag)) is some(tag) { return tag.size }
  kind = try OpenEnded.all.first_where(each => begins_with(rest, each.opening))
  (try rest.find(kind.closer)) + 1
}

// Whether each byte of the text is part of a tag.
fn tagged_bytes(text: Str) -> List<Bool> {
  var is_tagged = List.filled(text.size, false), at = 0
  for line in text.split('\n') {
    line_end = at + line.size
    while at <= line_end {
      if tag_size(text.bytes[at..line_end]) is some(size) {
        is_tagged[at..at + size].fill(true)
        at += size
      } else {
        at += 1
      }
    }
  }

  is_tagged
}

// Returns the text without its tags. Don't strip a text twice, since "<<i>b>" shows "<b>".
pub fn strip(text: Str) -> Text {
  var kept = List<u8>()
  for at, is_tagged in tagged_bytes(text) {
    if not is_tagged { kept.push(text[at]) }
  }

  kept.into_text() else panic("a tag begins and ends with ASCII")
}

// Splits a text at the spaces and line breaks that aren't inside a tag. So each word has its tags,
// and a tag that's set off by spaces is a word by itself.
pub fn words(text: Str) -> List<Str> {
  claim result.flat_map(word => word.word_list()) == text.word_list()

  is_tagged = tagged_bytes(text)
  var found = List<Str>(), start = 0
  for at, byte in text.bytes {
    invariant start <= at
    invariant found.flat_map(word => word.word_list()) + text.bytes[start..].word_list()
      == text.word_list()

    if not byte.is_space() or is_tagged[at] { continue }
    prove text.bytes[start..] == text.bytes[start..at] + [byte] + text.bytes[at + 1..]
    if start < at { found.push(text[start..at]) }
    start = at + 1
  }

  if start < text.size { found.push(text[start..]) }
  found
}

// For each of a text's words, the position of the first that can share a line with it. An opening
// that was left as text would become a tag if a later closer were brought onto its line.
pub fn earliest_line_starts(words: [Str]) -> List<Int> {
  var starts = List<Int>(), earliest = 0, after_opening = List.filled(OpenEnded.all.size, 0)
  for position, word in words {
    for index, kind in OpenEnded.all {
      if word.bytes.has(kind.closer) { earliest = max(earliest, after_opening[index]) }
      if kind.is_left_open_by(word) { after_opening[index] = position + 1 }
    }

    starts.push(earliest)
  }

  starts
}

fn OpenEnded.is_left_open_by(self, word: Str) -> Bool {
  word.bytes.has(@opening[0]) and tagged_bytes("{word} {Char(@closer)}")[word.size]
}
