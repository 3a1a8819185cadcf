// Where a line may be broken, going by its speakers and the marks around its words.
import unicode
import ./visible

// A break that's `impossible` is both required and forbidden, so its text can't be rebroken.
pub type Break = allowed | required | forbidden | impossible

// Whether a new line may begin at each word of one of the translator's lines, which have been
// stripped of their tags. A word that can't be seen stays with the one before it, or if it starts
// the line or has a voice, with the one after.
pub fn before_each_word(line: [Text], has_voice: [Bool]) -> List<Break> {
  // A group has at most one word that can be seen, and a line can only begin at its first.
  var starts = List<Int>(), seen = List<Text>(), is_voiced = List<Bool>()
  for position, word in line {
    part = visible.part(word)
    if edit seen.last() is some(group)
        and (group.is_empty() or (part.is_empty() and not has_voice[position])) {
      group.add(part)
      if has_voice[position] { is_voiced[is_voiced.size - 1] = true }
    } else {
      starts.push(position)
      seen.push(part)
      is_voiced.push(has_voice[position])
    }
  }

  var breaks = List.filled(line.size, Break.forbidden)
  for group, before in before_each_seen_word(seen, is_voiced) { breaks[starts[group]] = before }
  breaks
}

// A dash at the start of a line shows a new speaker, so a speaker's dash has to be there and no
// other may. A mark that's set off by a space, as in French, stays with its word.
fn before_each_seen_word(line: [Text], has_voice: [Bool]) -> List<Break> {
  var breaks = List<Break>(), has_spoken = false
  for position, word in line {
    // In "- <v Ann>No" or "♪ <v Ann>Oh", the mark has already begun the voice's line.
    follows_opening = position > 0
      and breaks[position - 1] is :required
      and not has_voice[position - 1]
      and (line[position - 1].chars.all(is_dash) or is_note(line[position - 1]))
    is_held_by_note = position > 0 and is_note_and_word(line[position - 1], word)
    breaks.push(
      if starts_speech(line, position, has_spoken)
          or (has_voice[position] and not follows_opening) {
        if is_held_by_note { :impossible } else { :required }
      } else if position == 0 {
        :allowed
      } else if starts_with_dash(word)
          or is_held_by_note
          or is_attached(line[position - 1], breaks[position - 1], word) {
        :forbidden
      } else {
        :allowed
      }
    )

    has_spoken = (has_spoken and breaks[position] is not :required) or is_spoken(word)
  }

  breaks
}

// `has_spoken` is whether the latest speaker has said anything on this line, before `position`.
fn starts_speech(line: [Text], position: Size, has_spoken: Bool) -> Bool {
  if position == 0 {
    return starts_with_dash(line[0]) or starts_with_label(line) or starts_song(line)
  }

  starts_with_dash(line[position])
    and (starts_with_dash(line[0]) or is_lone_dash_before_word(line[position..]))
    and has_spoken
    and ends_sentence(line[..position])
}

// A label is up to three words that name a speaker, as "JOHN:" and "MAN 2:" do.
fn starts_with_label(line: [Text]) -> Bool {
  last = line.first_items(3).find_where(word => word.ends_with(":")) else return false
  label = line[..last + 1].join(" ")
  label.chars.any(c => unicode.category(c) is :uppercase_letter)
    and not label.chars.any(c => unicode.category(c) is :lowercase_letter)
}

// Whether the line starts with a note, and has a word after it.
pub fn starts_song(line: [Text]) -> Bool {
  first = line.find_where(word => not visible.is_blank(word)) else return false
  is_note(visible.part(line[first])) and line[first + 1..].any(word => not visible.is_blank(word))
}

fn is_note(word: Str) -> Bool {
  not word.is_empty() and word.chars.all(c => c is '♪' | '♫' | '#')
}

// They may come in either order. A voice that ends its line is empty, and isn't a word.
fn is_note_and_word(previous: Str, word: Str) -> Bool {
  is_note(previous) != is_note(word) and not word.is_empty()
}

// Some languages give only the second speaker a dash.
fn is_lone_dash_before_word(rest: [Text]) -> Bool {
  rest[0].chars.all(is_dash) and rest[1..].any(word => not visible.is_blank(word))
}

fn is_attached(previous: Str, before_previous: Break, word: Str) -> Bool {
  is_speaker_dash = before_previous is :required
  previous.chars.all(c => is_opening(c) or holds_both_sides(c) or (is_speaker_dash and is_dash(c)))
    or word.chars.all(c => is_closing(c) or holds_both_sides(c))
    or previous.chars.last() is some(last) and is_no_break_space(last)
    or word.chars.first() is some(first) and is_no_break_space(first)
}

fn starts_with_dash(word: Str) -> Bool { word.chars.first() is some(first) and is_dash(first) }

// A sentence may be cut off by a dash, as in "but—" or "but --". Quotation marks and brackets may
// follow its end, even after a space.
fn ends_sentence(words: [Text]) -> Bool {
  for word in reverse words {
    if word.chars.all(c => is_closing_bracket(c) or is_two_sided(c)) { continue }

    // German closes a quotation with a mark that opens one elsewhere.
    (bare, _) = unicode.split_suffix_where(word, c => {
      is_closing_bracket(c) or is_two_sided(c) or unicode.category(c) is :initial_punctuation
    })

    return bare.chars.last() is some(last) and (is_sentence_end(last) or is_dash(last))
  }

  false
}

// Dashes, quotation marks and brackets say nothing, so an opening dash has no speech to cut off.
fn is_spoken(word: Str) -> Bool {
  not word.chars.all(c => is_dash(c) or is_opening(c) or is_closing_bracket(c) or is_two_sided(c))
}

// These have the first and last code point of each range.
const sentence_ends: List<Int> = ranges_of("Sentence_Terminal")
const clause_ends: List<Int> = ranges_of("Terminal_Punctuation")

fn ranges_of(property: Str) -> List<Int> {
  unicode.property_ranges(property) else panic("Unicode has this property")
}

fn is_among(c: Char, ranges: [Int]) -> Bool {
  at = ranges.partition_point(bound => bound < Int(c))
  at % 2 == 1 or ranges.get(at) == Int(c)
}

// A Greek question mark is usually typed as a semicolon.
fn is_sentence_end(c: Char) -> Bool { c is '…' | ';' | '\u{37e}' or is_among(c, sentence_ends) }

fn is_dash(c: Char) -> Bool { unicode.category(c) is :dash_punctuation }

fn is_opening(c: Char) -> Bool {
  c is '¿' | '¡' or unicode.category(c) is :open_punctuation | :initial_punctuation
}

fn is_closing(c: Char) -> Bool {
  c == '%' or is_among(c, clause_ends) or is_sentence_end(c) or is_closing_bracket(c)
}

fn is_closing_bracket(c: Char) -> Bool {
  unicode.category(c) is :close_punctuation | :final_punctuation
}

// There's no telling whether a straight quotation mark opens or closes.
fn is_two_sided(c: Char) -> Bool { c is '"' | '\'' or is_no_break_space(c) }

// A § or a currency sign may come before its number or after it.
fn holds_both_sides(c: Char) -> Bool {
  is_two_sided(c) or c == '§' or unicode.category(c) is :currency_symbol
}

fn is_no_break_space(c: Char) -> Bool { c is '\u{a0}' | '\u{2007}' | '\u{202f}' }
