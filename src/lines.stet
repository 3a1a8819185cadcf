// A style's rules for a subtitle's lines.
import unicode
import ./style { LineCount, LineLength, Style }
import ./tags { Markup }
import ./visible

pub type LineRules {
  pub readonly max_length: LineLength,
  pub readonly max_lines: LineCount,
  pub readonly markup: Markup,
  bad_endings: Set<Text>,  // by `word_keys`
}

pub fn LineRules.new(style: Style, markup: Markup = :common) -> LineRules {
  LineRules {
    max_length: style.max_line_length,
    max_lines: style.max_lines,
    markup,
    bad_endings: Set.of(style.no_break_after.flat_map(word => word_keys(visible.part(word)))),
  }
}

// Two words match if they share a key, which ignores case and the shape of an apostrophe. A capital
// I gives a word a second key, since Turkish pairs it with ı, and İ with i.
fn word_keys(word: Str) -> List<Text> {
  var spellings: List<Text> = [word.replace("’", "'").replace("‘", "'")]
  if word.contains("I") or word.contains("İ") {
    spellings.push(unicode.nfc(spellings[0]).replace("I", "ı").replace("İ", "i"))
  }

  spellings.map(spelling => unicode.name_key(spelling))
}

fn LineRules.is_listed(self, word: Str) -> Bool {
  not word.is_empty() and word_keys(word).any(key => @bad_endings.has(key))
}

// A quotation mark or a dash in front is ignored, though the last such mark may be part of the
// word, as in the Dutch "'t". Punctuation after it counts, since "to." ends a sentence.
fn LineRules.is_listed_after_marks(self, word: Str) -> Bool {
  (marks, bare) = unicode.split_prefix_where(word, unicode.is_punctuation_or_symbol)
  last_mark = marks.chars.last() else return @is_listed(word)
  @is_listed(word) or @is_listed(bare) or @is_listed("{last_mark}{bare}")
}

// What's between two plain spaces may be several words to a reader, as "Wait—the" is.
fn last_part(word: Str) -> Text {
  typeset = word.replace("--", "—").replace("...", "…")
  unicode.split_suffix_where(typeset, c => not c.is_space() and c is not '—' | '…').1
}

// The word has been stripped of its tags.
pub fn LineRules.is_bad_ending(self, word: Str) -> Bool {
  seen = visible.part(word)
  whole = unicode.trim(seen)
  last = last_part(whole)
  @is_listed_after_marks(whole) or (last != whole and @is_listed_after_marks(last))
}

// Counts the line breaks that follow a word which shouldn't end a line.
pub fn LineRules.count_bad_endings(self, text: Str) -> Int {
  lines = tags.strip(text, @markup).lines()
  if lines.is_empty() { return 0 }
  lines[..lines.size - 1].count(line => {
    line.words().list().last_where(word => not visible.is_blank(word)) is some(word)
      and @is_bad_ending(word)
  })
}

pub fn LineRules.has_long_line(self, text: Str) -> Bool {
  tags.strip(text, @markup).lines().any(line => visible.length(line) > @max_length)
}

pub fn LineRules.has_too_many_lines(self, text: Str) -> Bool {
  tags.strip(text, @markup).lines().size > @max_lines
}

pub fn LineRules.fits(self, text: Str) -> Bool {
  not @has_long_line(text) and not @has_too_many_lines(text)
}
