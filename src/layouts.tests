// What the tests of line breaks share, including a slow model that tries every layout of a text.
import ./lines { LineRules }
import ./rebreak { rebreak }
import ./samples { english }
import ./style { LineCount, Style }
import ./tags { Markup }

// English has two lines of 20 characters.
pub fn rebroken(text: Str, style: Style = english, markup: Markup = :common) -> Text {
  rebreak(text, LineRules(style, markup))
}

pub fn rebroken_webvtt(text: Str) -> Text { rebroken(text, markup: :webvtt) }

pub type Width = Int where 10 <= it <= 42

// A style with lines of this size, and no listed words.
pub fn screen(width: Width, max_lines: LineCount) -> Style {
  Style { ..english, max_line_length: width, max_lines, no_break_after: [] }
}

// Every way to put a space or a line break between the words.
pub fn all_layouts(words: [Text]) -> List<Text> {
  if words.size == 1 { return copy words }
  all_layouts(words[1..]).flat_map(rest => ["{words[0]} {rest}", "{words[0]}\n{rest}"])
}

// Every layout in which each speaker's words start a line.
pub fn layouts_apart(speeches: [List<Text>]) -> List<Text> {
  if speeches.size == 1 { return all_layouts(speeches[0]) }
  rests = layouts_apart(speeches[1..])
  all_layouts(speeches[0]).flat_map(first => rests.map(rest => "{first}\n{rest}"))
}

// Expects the text to get the best of the allowed layouts that fits, breaks no tag and makes none.
// It has to stay as it is if there's no such layout, or if it fits already. So don't pass one that
// fits but has a bad ending.
pub fn expect_best_of(allowed: [Text], text: Str, style: Style, markup: Markup = :common) {
  (tags, seen) = part_tags(text, markup)
  var ranks = Map<Text, Rank>()
  for layout in allowed {
    if layout.lines().size > style.max_lines { continue }  // This only saves time.
    (own_tags, own_seen) = part_tags(layout, markup)
    if own_tags == tags and fits(own_seen, style) { ranks[layout] = rank(own_seen, style) }
  }

  found = rebroken(text, style, markup)
  if fits(seen, style) or ranks.is_empty() {
    expect found == text
  } else {
    expect ranks.get(found) == ranks.values().min()
  }
}

fn fits(seen: Str, style: Style) -> Bool {
  lines = seen.lines()
  lines.size <= style.max_lines and lines.all(line => line.char_count() <= style.max_line_length)
}

// The bad endings, the lines and their unevenness, in order of importance.
type Rank = (Int, Int, Int)

// The space that sets off a tag takes room, but doesn't make lines any less even.
fn rank(seen: Str, style: Style) -> Rank {
  lines = seen.lines().map(line => line.words().list())
  bad_endings = lines[..lines.size - 1].count(words => {
    words.last() is some(last) and style.no_break_after.any(listed => listed == last)
  })

  (bad_endings, lines.size, lines.sum(words => words.join(" ").char_count().pow(2)))
}

// Returns a text's tags, and the rest of it.
fn part_tags(text: Str, markup: Markup) -> (List<Text>, Text) {
  var found = List<Text>(), seen = "", rest: Str = text
  while rest.find_in(tag_openers) is some(at) {
    seen.add(rest[..at])
    if leading_tag(rest[at..], markup) is some(tag) {
      found.push(tag)
      rest = rest[at + tag.size..]
    } else {
      seen.add(rest[at..at + 1])
      rest = rest[at + 1..]
    }
  }

  (found, seen + rest)
}

const tag_openers = ascii_set(`<{`)

// Tries every beginning of the text against the definition of a tag.
fn leading_tag(text: Str, markup: Markup) -> Text? {
  for size in 1..=text.size {
    if is_one_tag(text.bytes[..size], markup) { return text[..size] }
  }

  none
}

fn is_one_tag(part: [u8], markup: Markup) -> Bool {
  lower = part.lower_ascii()
  ["i", "b", "u", "font"].any(name => lower == "<{name}>" or lower == "</{name}>")
    or (lower.starts_with("<font ") and part.find('>') == part.size - 1 and not part.has('\n'))
    or (markup is :webvtt
      and part.starts_with("<")
      and part.find('>') == part.size - 1
      and not part.has('\n'))
    or (part.starts_with(`{\`) and part.find('}') == part.size - 1 and not part.has('\n'))
}
