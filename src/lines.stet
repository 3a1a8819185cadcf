// A style's rules for a subtitle's lines.
import unicode
import ./style { LineCount, LineLength, Style }
import ./visible

pub type LineRules {
  pub readonly max_length: LineLength,
  pub readonly max_lines: LineCount,
  bad_endings: Set<Text>,  // by `word_key`
}

pub fn LineRules.new(style: Style) -> LineRules {
  LineRules {
    max_length: style.max_line_length,
    max_lines: style.max_lines,
    bad_endings: Set.of(style.no_break_after.map(word => word_key(word))),
  }
}

// Case and the shape of an apostrophe are ignored, and so is a quotation mark or a dash in front.
// Punctuation after a word counts, since "to." ends a sentence and "to" doesn't.
fn word_key(word: Str) -> Text {
  seen = visible.part(word)
  (_, bare) = unicode.split_prefix_where(seen, unicode.is_punctuation_or_symbol)
  unicode.name_key(if bare.is_empty() { seen[..] } else { bare }).replace("’", "'")
}

pub fn LineRules.is_bad_ending(self, word: Str) -> Bool { @bad_endings.has(word_key(word)) }

// Counts the line breaks that follow a word which shouldn't end a line.
pub fn LineRules.count_bad_endings(self, text: Str) -> Int {
  lines = text.lines()
  if lines.is_empty() { return 0 }
  lines[..lines.size - 1].count(line => {
    visible.part(line).words().last() is some(word) and @is_bad_ending(word)
  })
}

pub fn LineRules.has_long_line(self, text: Str) -> Bool {
  text.lines().any(line => visible.length(line) > @max_length)
}

pub fn LineRules.has_too_many_lines(self, text: Str) -> Bool { text.lines().size > @max_lines }

pub fn LineRules.fits(self, text: Str) -> Bool {
  not @has_long_line(text) and not @has_too_many_lines(text)
}
