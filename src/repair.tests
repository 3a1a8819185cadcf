import random
import ./samples { broadcast, english, pick, shown, snapping }
import ./style { Style }
import ./tags { Markup }

fn report_on(
  subtitles: [Subtitle],
  cuts: [Int] = [],
  style: Style = english,
  markup: Markup = :common,
) -> Report {
  repair(subtitles, Checker(style, 24, cuts, markup))
}

// The text is a file's only subtitle, at 100–300. It has two lines of 42, and plenty of time.
pub fn report_on_text(text: Str, markup: Markup = :common) -> Report {
  repair([shown(100, 300, text)], Checker(snapping, 25, [], markup))
}

pub fn repaired_text(text: Str, markup: Markup = :common) -> Text {
  report_on_text(text, markup).subtitles[0].text
}

fn Report.excesses(self) -> List<Int> {
  @passages_to_shorten.flat_map(passage => passage.subtitles.map(each => each.excess_characters))
}

// What a report says

test "a file that passes comes back unchanged" {
  subtitles = [shown(0, 60, " Odd  spacing\r\nis kept\n"), shown(62, 80, "")]
  expect report_on(subtitles, [30, 62]) == Report { outcome: :passed, subtitles }
  expect report_on([]) == Report { outcome: :passed, subtitles: [] }
}

test "each repair says what it fixed, and the repaired file passes" {
  submitted = [
    shown(0, 52, "We walked to the\nold station"),
    shown(54, 90, "Why?"),
    shown(200, 230, "Oh."),
  ]
  report = report_on(submitted)
  expect report.outcome is :repaired and report.problems == []
  expect report.subtitles == [
    shown(0, 56, "We walked\nto the old station"),
    shown(58, 90, "Why?"),
    shown(200, 230, "Oh."),
  ]
  expect report.repairs == [
    Repair {
      index: 0,
      before: submitted[0],
      after: report.subtitles[0],
      fixed: [:too_fast, :bad_line_ending],
    },
    Repair { index: 1, before: submitted[1], after: report.subtitles[1], fixed: [] },
  ]

  expect report_on(report.subtitles).outcome is :passed
}

test "what can't be repaired is reported, and the rest is still repaired" {
  report = report_on([shown(0, 50, "Hi"), shown(10, 60, "Ho"), shown(100, 150, "Hm")], [101])
  expect report.outcome is :needs_a_person
  expect report.problems == [Problem { index: 0, faults: [:overlaps_next] }]
  expect report.repairs.map(each => each.after) == [shown(101, 150, "Hm")]
}

test "a person is asked to cut only what more time can't save" {
  report = report_on([shown(100, 118, "Ten a side"), shown(200, 208, "Ten a side")])
  [passage] = report.passages_to_shorten else panic("expected one passage")
  expect (passage.start, passage.end) == (195, 213)
  expect passage.subtitles.map(each => (each.index, each.excess_characters)) == [(1, 1)]
}

test "the gap after a sign is kept" {
  subtitles = [
    shown(0, 100, "A sign"),
    shown(10, 50, "Hi"),
    shown(104, 112, "Much too fast to be read"),
  ]
  report = report_on(subtitles, style: broadcast)
  expect report.subtitles.map(each => (each.start, each.end)) == [(0, 90), (10, 50), (92, 124)]
  expect report.problems
    == [Problem { index: 0, faults: [:overlaps_next] }, Problem { index: 2, faults: [:too_fast] }]
  expect report.excesses() == [2]
}

test "a listed word is missed behind a mark that's joined to the word before" {
  report = report_on_text("He told us: \"The\ntrain is here.")
  expect report.outcome is :repaired
  expect report.subtitles == [shown(100, 300, "He told us: \"The train is here.")]

  joined = each("He told us:\"The", "Wait–the")
  expect report_on_text("{joined}\ntrain is here.").outcome is :passed
}

// Characters that can't be seen

// Files in Arabic and Hebrew often have a pair of these around every line.
fn right_to_left(line: Str) -> Text { "\u{202b}{line}\u{202c}" }

test "marks of direction take no room on a line, and no time to read" {
  expect report_on([shown(0, 40, right_to_left("Twenty letters long."))]).outcome is :passed
}

test "a mark of direction doesn't hide a speaker's dash" {
  dialogue = right_to_left("- Are you coming with us?") + "\n" + right_to_left("- No.")
  expect report_on([shown(0, 100, dialogue)]).subtitles[0].text == dialogue
}

// Marks of direction, a soft hyphen, a zero-width space, a non-joiner and a byte order mark.
const unseen: List<Text> = [
  "\u{200f}",
  "\u{202b}",
  "\u{202c}",
  "\u{2069}",
  "\u{ad}",
  "\u{200b}",
  "\u{200c}",
  "\u{feff}",
]

const vocabulary: List<Text> = [
  "-", "-So", "the", "(to", "home", "yesterday", "go.", "JO:", "?", "«", "»",
]

// A subtitle's times, and the words that a viewer sees on each of its lines.
fn Subtitle.as_seen(self) -> (Int, Int, List<Text>) {
  var text = copy @text
  for mark in unseen { text = text.replace(mark, "") }
  (@start, @end, text.lines().map(line => line.words().list().join(" ")))
}

test "characters that can't be seen make no difference to a report" (seed: u64) {
  var rng = random.new(seed), plain = "", marked = ""
  for position in 0..1 + rng.below(10) {
    space = if position == 0 { "" } else if rng.below(4) == 0 { "\n" } else { " " }
    word = pick(edit rng, vocabulary)
    front = word.first_chars(rng.below(word.char_count() + 1))
    plain.add("{space}{word}")
    marked.add("{space}{front}{pick(edit rng, unseen)}{word[front.size..]}")
  }

  end = 11 + rng.below(100)
  (expected, found) = (report_on([shown(10, end, plain)]), report_on([shown(10, end, marked)]))
  expect found.subtitles[0].as_seen() == expected.subtitles[0].as_seen()
  expect found.outcome == expected.outcome and found.problems == expected.problems
  expect found.excesses() == expected.excesses()
}

// The space beside it does take room, so these lines have some to spare.
test "a mark that's set off by a space is read as no word at all" {
  text = each("- Yes.\n- No.\n- Eh.", "- Are you there? - No, I'm not.", "We saw the\nold station")
  marked = text.lines().map(line => "\u{202b} {line} \u{202c}").join("\n")
  (expected, found) = (report_on([shown(10, 50, text)]), report_on([shown(10, 50, marked)]))
  expect found.subtitles[0].as_seen() == expected.subtitles[0].as_seen()
  expect found.problems == expected.problems and found.excesses() == expected.excesses()
}

// Tags

test "tags take no room on a line, and no time to read" {
  subtitle = each(
    shown(100, 300, "<i>- Are you coming with us to the station?</i>\n<i>- No.</i>"),
    shown(100, 300, `{\an8}We walked all the way back to the station.`),
    shown(100, 124, "<I>Seventeen letters</I>"),
  )

  expect report_on([subtitle], style: broadcast)
    == Report { outcome: :passed, subtitles: [subtitle] }
}

test "a tag doesn't hide a speaker's dash" {
  text = "<i>- Are you coming with us to the old station?</i>\n<i>- No.</i>"
  report = report_on_text(text)
  expect report.subtitles == [shown(100, 300, text)]
  expect report.problems == [Problem { index: 0, faults: [:line_too_long] }]
  expect report.excesses() == [1]
}

test "a tag doesn't hide a listed word" {
  report = report_on_text("We walked all the way back to <i>the</i>\nstation.")
  expect report.subtitles[0].text == "We walked all the way back to <i>the</i> station."
  expect report.repairs[0].fixed == [:bad_line_ending]
}

test "a tag's own spaces don't count, but other words in angle brackets do" {
  colored = `<font color="#ffff00">back to the old station.</font>`
  expect repaired_text("We walked all the way {colored}") == "We walked all the way\n{colored}"
  expect repaired_text("<Whispering> We walked back to the station.")
    == "<Whispering> We walked\nback to the station."
}

const sample_tags: List<Text> = [
  "<i>",
  "</I>",
  "<b></b>",
  "<U>",
  "</u>",
  "<font>",
  "</Font>",
  "<FONT face=\"the.  - A:\tb\" >",
  `{\an8}`,
  `{\fnComic Sans> }`,
]

fn without_sample_tags(text: Str) -> Text {
  var plain = copy text
  for tag in sample_tags { plain = plain.replace(tag, "") }
  plain
}

// Each of a word's ends, and some place between them, gets a tag half of the time.
fn with_sample_tags(word: Str, edit rng: random.Rng) -> Text {
  tags = List.filled_by(3, _ => pick(edit rng, sample_tags).repeat(rng.below(2)))
  front = word.first_chars(rng.below(word.char_count() + 1))
  "{tags[0]}{front}{tags[1]}{word[front.size..]}{tags[2]}"
}

const spaces: List<Text> = [" ", " ", " ", "  ", "\n", " \r\n"]

test "tags around words change no time, fault, excess or line break" (seed: u64) {
  var rng = random.new(seed), plain = List<Subtitle>(), tagged = List<Subtitle>()
  for start in 0..600 by 60 {
    var text = ""
    for position in 0..1 + rng.below(10) {
      if position > 0 { text.add(pick(edit rng, spaces)) }
      word = pick(edit rng, vocabulary)
      text.add(with_sample_tags(word, edit rng))
    }

    end = start + 1 + rng.below(65)
    tagged.push(shown(start, end, text))
    plain.push(shown(start, end, without_sample_tags(text)))
  }

  (expected, found) = (report_on(plain), report_on(tagged, markup: each(Markup.all)))
  for index, subtitle in found.subtitles {
    expect Subtitle { ..subtitle, text: without_sample_tags(subtitle.text) }
      == expected.subtitles[index]
  }

  expect found.outcome == expected.outcome and found.problems == expected.problems
  expect found.repairs.map(each => each.fixed) == expected.repairs.map(each => each.fixed)
  expect found.excesses() == expected.excesses()
}

// WebVTT's tags and escapes

test "only in WebVTT is any tag unseen, and an escape one character" {
  text = "<c.yellow>Tom &amp; Jerry walked back to the old bridge.</c>"
  expect report_on_text(text, :webvtt).outcome is :passed
  expect repaired_text(text) == text.replace("walked ", "walked\n")
  expect repaired_text("&lt;i&gt;We walked all the way back to the bridge", :webvtt)
    == "&lt;i&gt;We walked all the way\nback to the bridge"
}

const escaped_words: List<Text> = [
  "&amp;", "R&amp;B:", "&lt;", "go&gt;", "&rlm;-", "the&lrm;", "&lrm;", "so&nbsp;", "&nbsp;?",
]

// Turns WebVTT into common markup. The signs stand in for angle brackets, which could make a tag.
fn without_webvtt(text: Str) -> Text {
  var plain = copy text
  for (written, meaning) in [
    ("<c.a b>", ""),
    ("</c>", ""),
    ("&amp;", "&"),
    ("&lt;", "≤"),
    ("&gt;", "≥"),
    ("&nbsp;", "\u{a0}"),
    ("&lrm;", "\u{200e}"),
    ("&rlm;", "\u{200f}"),
  ] {
    plain = plain.replace(written, meaning)
  }

  plain
}

test "every rule takes WebVTT's escapes as their characters, and sees through its tags" (
  seed: u64,
) {
  var rng = random.new(seed), written = List<Subtitle>()
  words = vocabulary + escaped_words
  for start in 0..600 by 60 {
    var text = ""
    for position in 0..1 + rng.below(10) {
      if position > 0 { text.add(pick(edit rng, spaces)) }
      word = pick(edit rng, words)
      text.add("<c.a b>".repeat(rng.below(2)) + word + "</c>".repeat(rng.below(2)))
    }

    written.push(shown(start, start + 1 + rng.below(65), text))
  }

  expected = report_on(written.map(each => Subtitle { ..each, text: without_webvtt(each.text) }))
  found = report_on(written, markup: :webvtt)
  expect found.subtitles.map(each => Subtitle { ..each, text: without_webvtt(each.text) })
    == expected.subtitles
  expect found.problems == expected.problems and found.excesses() == expected.excesses()
}
