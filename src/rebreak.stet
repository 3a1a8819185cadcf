// Choosing new line breaks for a subtitle.
import ./breaks { Break }
import ./lines { LineRules }
import ./tags { Markup }
import ./visible

// Returns the text with better line breaks, or just as it is if none are better. Fitting on the
// screen matters more than how the lines end.
pub fn rebreak(text: Str, rules: LineRules) -> Text {
  claim result.word_list() == text.word_list()
  claim tags.words(result, rules.markup) == tags.words(text, rules.markup)

  fits = rules.fits(text)
  bad_endings = rules.count_bad_endings(text)
  if fits and bad_endings == 0 { return text }

  layout = best_layout(measure_words(text, rules), rules) else return text
  if fits and layout.bad_endings >= bad_endings { return text }

  // The layout makes no new tag if the search is right. This keeps a mistake there harmless.
  rebroken = with_line_starts(text, layout.line_starts, rules.markup)
  if tags.words(rebroken, rules.markup) == tags.words(text, rules.markup) { rebroken } else { text }
}

// Puts a line feed before each word whose position is listed, and a space between the others.
fn with_line_starts(text: Str, line_starts: [Int], markup: Markup) -> Text {
  claim result.word_list() == text.word_list()

  var output = ""
  for position, word in tags.words(text, markup) {
    if position > 0 {
      output.push(if line_starts.has(position) { '\n' } else { ' ' })
    }

    output.add(word)
  }

  output
}

data MeasuredWord {
  length: Int,
  is_only_tags: Bool,
  is_bad_ending: Bool,
  break_before: Break,
  earliest_line_start: Int,
}

fn measure_words(text: Str, rules: LineRules) -> List<MeasuredWord> {
  earliest_line_starts = tags.earliest_line_starts(tags.words(text, rules.markup), rules.markup)
  var measured = List<MeasuredWord>()
  for position, word in breaks.words(text, rules.markup) {
    // After a blank word, the line still seems to end with the one before.
    is_bad_ending = if visible.is_blank(word.untagged) {
      measured.last()?.is_bad_ending == true
    } else {
      rules.is_bad_ending(word.untagged)
    }

    measured.push(MeasuredWord {
      length: visible.length(word.untagged),
      is_only_tags: word.untagged.is_empty(),
      is_bad_ending,
      break_before: word.break_before,
      earliest_line_start: earliest_line_starts[position],
    })
  }

  measured
}

// `unevenness` is the sum of the squares of the lines' lengths, which is least when they're equal.
// It leaves out the space that sets off a tag, so that only moves a break if there's no room for
// it.
data Layout { line_starts: List<Int> = [], bad_endings: Int = 0, unevenness: Int = 0 }

// Prefers the fewest bad endings, then the fewest lines, and then the most even ones. Returns none
// if the words don't fit.
fn best_layout(words: [MeasuredWord], rules: LineRules) -> Layout? {
  if words.is_empty() { return Layout {} }

  // The best layout of the first n words is at index n. Each round gives them all one more line.
  var layouts = List<Layout?>.filled(words.size + 1, none), complete = List<Layout>()
  layouts[0] = Layout {}
  for _ in 0..rules.max_lines {
    layouts = List.filled_by(words.size + 1, count => add_line(layouts, words[..count], rules))
    if layouts[words.size] is some(layout) { complete.push(layout) }
  }

  complete.min_by(layout => layout.bad_endings)
}

// The best layout of `words` that's one of `shorter` and one more line. In a tie, the last line is
// the longer.
fn add_line(shorter: [Layout?], words: [MeasuredWord], rules: LineRules) -> Layout? {
  var best: (Int, Int, Int)? = none, length = -1  // The line's first word has no space before it.
  var untagged_length = -1
  for start, word in reverse words {
    length += word.length + 1
    untagged_length += word.length + Int(not word.is_only_tags)
    if length > rules.max_length or start < words[words.size - 1].earliest_line_start { break }
    if word.break_before is :impossible { break }
    if word.break_before is not :forbidden and shorter[start] is some(above) {
      bad_endings = above.bad_endings + Int(start > 0 and words[start - 1].is_bad_ending)
      candidate = (bad_endings, above.unevenness + untagged_length * untagged_length, start)
      best = min(best else candidate, candidate)
    }

    if word.break_before is :required { break }
  }

  (bad_endings, unevenness, start) = try best
  above = shorter[start] else panic("the best line was chosen to follow a layout")
  Layout { line_starts: above.line_starts + [start], bad_endings, unevenness }
}
