// Choosing new line breaks for a subtitle.
import ./breaks { Break }
import ./lines { LineRules }
import ./visible

// Returns the text with better line breaks, or just as it is if none are better. Fitting on the
// screen matters more than how the lines end.
pub fn rebreak(text: Str, rules: LineRules) -> Text {
  claim result.word_list() == text.word_list()

  fits = rules.fits(text)
  bad_endings = rules.count_bad_endings(text)
  if fits and bad_endings == 0 { return text }

  layout = best_layout(measure_words(text, rules), rules) else return text
  if fits and layout.bad_endings >= bad_endings { return text }
  with_line_starts(text, layout.line_starts)
}

// Puts a line feed before each word whose position is listed, and a space between the others.
fn with_line_starts(text: Str, line_starts: [Int]) -> Text {
  claim result.word_list() == text.word_list()

  var output = ""
  for position, word in text.words().list() {
    if position > 0 {
      output.push(if line_starts.has(position) { '\n' } else { ' ' })
    }

    output.add(word)
  }

  output
}

data Word { length: Int, is_bad_ending: Bool, break_before: Break }

fn measure_words(text: Str, rules: LineRules) -> List<Word> {
  var measured = List<Word>()
  for line in text.split('\n') {
    words = line.words().list()
    breaks_before = breaks.before_each_word(words)
    for position, word in words {
      // After a blank word, the line still seems to end with the one before.
      is_bad_ending = if visible.is_blank(word) {
        measured.last()?.is_bad_ending == true
      } else {
        rules.is_bad_ending(word)
      }

      measured.push(Word {
        length: visible.length(word),
        is_bad_ending,
        break_before: breaks_before[position],
      })
    }
  }

  measured
}

// `unevenness` is the sum of the squares of the lines' lengths, which is least when they're equal.
data Layout { line_starts: List<Int> = [], bad_endings: Int = 0, unevenness: Int = 0 }

// Prefers the fewest bad endings, then the fewest lines, and then the most even ones. Returns none
// if the words don't fit.
fn best_layout(words: [Word], rules: LineRules) -> Layout? {
  if words.is_empty() { return Layout {} }

  // The best layout of the first n words is at index n. Each round gives them all one more line.
  var layouts = List<Layout?>.filled(words.size + 1, none), complete = List<Layout>()
  layouts[0] = Layout {}
  for _ in 0..rules.max_lines {
    layouts = List.filled_by(words.size + 1, count => add_line(layouts, words[..count], rules))
    if layouts[words.size] is some(layout) { complete.push(layout) }
  }

  complete.min_by(layout => layout.bad_endings)
}

// The best layout of `words` that's one of `shorter` and one more line. In a tie, the last line is
// the longer.
fn add_line(shorter: [Layout?], words: [Word], rules: LineRules) -> Layout? {
  var best: (Int, Int, Int)? = none, length = -1  // The line's first word has no space before it.
  for start, word in reverse words {
    length += word.length + 1
    if length > rules.max_length { break }
    if word.break_before is not :forbidden and shorter[start] is some(above) {
      bad_endings = above.bad_endings + Int(start > 0 and words[start - 1].is_bad_ending)
      candidate = (bad_endings, above.unevenness + length * length, start)
      best = min(best else candidate, candidate)
    }

    if word.break_before is :required { break }
  }

  (bad_endings, unevenness, start) = try best
  above = shorter[start] else panic("the best line was chosen to follow a layout")
  Layout { line_starts: above.line_starts + [start], bad_endings, unevenness }
}
