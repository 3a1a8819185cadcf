// Where a line may be broken, going by its speakers, its songs and the marks around its words.
import unicode
import ./tags { Markup }
import ./visible

// A break that's `impossible` is both required and forbidden, so its text can't be rebroken.
pub type Break = allowed | required | forbidden | impossible

pub data Word { untagged: Text, has_voice: Bool, break_before: Break = :forbidden }

// The text's words, and whether a new line may begin at each.
pub fn words(text: Str, markup: Markup) -> List<Word> {
  var found = List<Word>(), above = Above.only_tags
  for written in text.split('\n') {
    var line = tags.words(written, markup).map(word => Word {
      untagged: tags.strip(word, markup),
      has_voice: tags.starts_with_voice(word, markup),
    })

    var groups = group_words(line)
    mark_turns(edit groups)
    for position, group in groups {
      line[group.first_word].break_before = if position == 0 {
        break_before_line(group.begins, above)
      } else {
        break_between(groups[position - 1], group)
      }
    }

    above = above.with_line(line, groups)
    found.append(line)
  }

  found
}

// Each speaker and each song has to start a line.
type Turn = speaker | song

// Words that stay together, of which at most one can be seen.
data Group { first_word: Int, seen: Text, has_voice: Bool, begins: Turn? = none }

// A word that can't be seen stays with the one before it, or if it starts the line or has a voice,
// with the one after.
fn group_words(line: [Word]) -> List<Group> {
  var groups = List<Group>()
  for position, word in line {
    seen = visible.part(word.untagged)
    if edit groups.last() is some(group)
        and (group.seen.is_empty() or (seen.is_empty() and not word.has_voice)) {
      group.seen.add(seen)
      if word.has_voice { group.has_voice = true }
    } else {
      groups.push(Group { first_word: position, seen, has_voice: word.has_voice })
    }
  }

  groups
}

fn mark_turns(edit line: List<Group>) {
  var has_spoken = false  // whether the latest speaker has said anything on this line
  for position in 0..line.size {
    begins: Turn? = if position == 0 {
      opening_turn(line)
    } else if is_new_voice(line, position) or (has_spoken and is_reply_dash(line, position)) {
      :speaker
    } else {
      none
    }

    line[position].begins = begins
    has_spoken = (has_spoken and begins is none) or is_spoken(line[position].seen)
  }
}

fn opening_turn(line: [Group]) -> Turn? {
  if starts_with_song(line) { return :song }
  first = line[0]
  if first.has_voice or starts_with_dash(first.seen) or starts_with_label(line) { return :speaker }
  none
}

// A song is a note that has a word after it. A blank, such as a no-break space, may come first.
fn starts_with_song(line: [Group]) -> Bool {
  first = line.find_where(group => not visible.is_blank(group.seen)) else return false
  is_note(line[first].seen) and has_word(line[first + 1..])
}

// A label is up to three words that name a speaker, as "JOHN:" and "MAN 2:" do.
fn starts_with_label(line: [Group]) -> Bool {
  last = line.first_items(3).find_where(group => group.seen.ends_with(":")) else return false
  label = line[..last + 1]
  label.any(group => group.seen.chars.any(c => unicode.category(c) is :uppercase_letter))
    and not label.any(group => group.seen.chars.any(c => unicode.category(c) is :lowercase_letter))
}

// In "- <v Ann>No" or "♪ <v Ann>Oh", the voice isn't new, since the mark has begun its turn.
fn is_new_voice(line: [Group], position: Size) -> Bool {
  line[position].has_voice and not (position > 0 and line[position - 1].is_turn_mark())
}

// Whether this is a dash or a note that begins a turn by itself.
fn Group.is_turn_mark(self) -> Bool {
  @begins is not none and not @has_voice and (@seen.chars.all(is_dash) or is_note(@seen))
}

// Some languages give only the second speaker a dash, which then has to stand alone before a word.
fn is_reply_dash(line: [Group], position: Size) -> Bool {
  word = line[position].seen
  starts_with_dash(word)
    and (starts_with_dash(line[0].seen)
      or (word.chars.all(is_dash) and has_word(line[position + 1..])))
    and ends_sentence(line[..position])
}

fn has_word(groups: [Group]) -> Bool { groups.any(group => not visible.is_blank(group.seen)) }

// What the lines above have had since their latest voice began its turn, or else since their start.
type Above =
  | only_tags
  | turn_mark  // A dash or a note, and then only tags, as in "- <v Ann>".
  | text       // Anything else, even an invisible mark.

fn Above.with_line(self, line: [Word], groups: [Group]) -> Above {
  last = line.last_where(word => word.has_voice or not word.untagged.is_empty()) else return self
  if not last.untagged.is_empty() { return :text }

  // The line ends with a voice that has said nothing yet.
  if is_new_voice(groups, groups.size - 1) { :only_tags } else { :turn_mark }
}

// Tags on a line of their own are nobody's speech, so the first speaker or song can join them, and
// so can the one whose voice they give. A song can't, if that voice has a mark in front.
table break_before_line(begins: Turn?, above: Above) -> Break {
  none           | _          => :allowed
  some(_)        | :only_tags => :allowed
  some(:speaker) | :turn_mark => :allowed
  some(:song)    | :turn_mark => :required
  some(_)        | :text      => :required
}

// A dash at the start of a line shows a new speaker, so no other dash may be put there.
fn break_between(previous: Group, next: Group) -> Break {
  is_held_by_note = is_note_and_word(previous.seen, next.seen)
  if next.begins is not none {
    if is_held_by_note { :impossible } else { :required }
  } else if is_held_by_note or starts_with_dash(next.seen) or is_attached(previous, next.seen) {
    :forbidden
  } else {
    :allowed
  }
}

fn is_note(word: Str) -> Bool {
  not word.is_empty() and word.chars.all(c => c is '♪' | '♫' | '#')
}

// They may come in either order. A voice that ends its line is empty, and isn't a word.
fn is_note_and_word(previous: Str, word: Str) -> Bool {
  is_note(previous) != is_note(word) and not word.is_empty()
}

// A mark that's set off by a space, as in French, stays with its word.
fn is_attached(previous: Group, word: Str) -> Bool {
  is_speaker = previous.begins is some(:speaker)
  previous.seen.chars.all(c => is_opening(c) or holds_both_sides(c) or (is_speaker and is_dash(c)))
    or word.chars.all(c => is_closing(c) or holds_both_sides(c))
    or previous.seen.chars.last() is some(last) and is_no_break_space(last)
    or word.chars.first() is some(first) and is_no_break_space(first)
}

fn starts_with_dash(word: Str) -> Bool { word.chars.first() is some(first) and is_dash(first) }

// A sentence may be cut off by a dash, as in "but—" or "but --". Quotation marks and brackets may
// follow its end, even after a space.
fn ends_sentence(groups: [Group]) -> Bool {
  for group in reverse groups {
    if group.seen.chars.all(may_follow_sentence) { continue }

    // German closes a quotation with a mark that opens one elsewhere.
    (bare, _) = unicode.split_suffix_where(group.seen, c => {
      may_follow_sentence(c) or unicode.category(c) is :initial_punctuation
    })

    return bare.chars.last() is some(last) and (is_sentence_end(last) or is_dash(last))
  }

  false
}

// Dashes, quotation marks and brackets say nothing, so an opening dash has no speech to cut off.
fn is_spoken(word: Str) -> Bool {
  not word.chars.all(c => is_dash(c) or is_opening(c) or may_follow_sentence(c))
}

// These have the first and last code point of each range.
const sentence_ends: List<Int> = ranges_of("Sentence_Terminal")
const clause_ends: List<Int> = ranges_of("Terminal_Punctuation")

fn ranges_of(property: Str) -> List<Int> {
  unicode.property_ranges(property) else panic("Unicode has this property")
}

fn is_among(c: Char, ranges: [Int]) -> Bool {
  at = ranges.partition_point(bound => bound < Int(c))
  at % 2 == 1 or ranges.get(at) == Int(c)
}

// A Greek question mark is usually typed as a semicolon.
fn is_sentence_end(c: Char) -> Bool { c is '…' | ';' | '\u{37e}' or is_among(c, sentence_ends) }

fn is_dash(c: Char) -> Bool { unicode.category(c) is :dash_punctuation }

fn is_opening(c: Char) -> Bool {
  c is '¿' | '¡' or unicode.category(c) is :open_punctuation | :initial_punctuation
}

fn is_closing(c: Char) -> Bool {
  c == '%' or is_among(c, clause_ends) or is_sentence_end(c) or is_closing_bracket(c)
}

fn is_closing_bracket(c: Char) -> Bool {
  unicode.category(c) is :close_punctuation | :final_punctuation
}

fn may_follow_sentence(c: Char) -> Bool {
  is_closing_bracket(c) or is_straight_quote(c) or is_no_break_space(c)
}

// There's no telling whether a straight quotation mark opens or closes, or whether a § or a
// currency sign comes before its number or after it.
fn holds_both_sides(c: Char) -> Bool {
  is_straight_quote(c)
    or is_no_break_space(c)
    or c == '§'
    or unicode.category(c) is :currency_symbol
}

fn is_straight_quote(c: Char) -> Bool { c is '"' | '\'' }

fn is_no_break_space(c: Char) -> Bool { c is '\u{a0}' | '\u{2007}' | '\u{202f}' }
