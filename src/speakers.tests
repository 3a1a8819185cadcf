// Where a new speaker starts a line: at a dash, a label or a WebVTT voice.
import unicode
import ./layouts {
  all_layouts, expect_best_of, layouts_apart, rebroken, rebroken_webvtt, screen, Width,
}
import ./repair { Problem, repaired_text, report_on_text }
import ./samples { english, marks_with, shown }
import ./style { LineCount, Style }

// Dashes

test "each speaker keeps their own lines" {
  dialogue = "- Are you coming with us?\n- No."
  expect rebroken(dialogue) == dialogue
  expect rebroken(dialogue, Style { ..english, max_lines: 3 })
    == "- Are you\ncoming with us?\n- No."
}

test "two speakers on one long line are parted" {
  expect rebroken("- Well? - No, not just now.") == "- Well?\n- No, not just now."
  expect rebroken("Are you there? - Yes, right here") == "Are you there?\n- Yes, right here"
}

test "a second speaker's dash starts a line, even if the first speaker has none" {
  expect repaired_text("Are you coming tonight? - No, I'm staying at home.")
    == "Are you coming tonight?\n- No, I'm staying at home."
  expect repaired_text("Are you coming - or not - with all of us tonight?")
    == "Are you coming - or not -\nwith all of us tonight?"
}

test "after a speaker with no dash, a dash has to stand alone between a sentence and a word" {
  line =
    each("Go? -No", "Go?- No", "Go? -\u{a0}No", "Go, - no", "Go? -", "Go? - </i>", "Go? - \u{a0}")
  expect rebroken("So\nso\n{line}") == "So so {line}"
  expect rebroken("So\nGo? -\nNo") == "So Go? - No"
  expect rebroken("So\nso\n<i>Go?</i> <b>-</b> No") == "So so <i>Go?</i>\n<b>-</b> No"
}

test "a second speaker's dash isn't left on a line of its own" {
  dialogue = "- Well? - Incomprehensibility"
  expect rebroken(dialogue, Style { ..english, max_lines: 3 }) == dialogue
}

test "a dash inside a line isn't made to look like a new speaker" {
  expect rebroken("Wait right here - or come along") == "Wait right here -\nor come along"
  expect rebroken(`- " - Well, come along then`) == "- \" - Well,\ncome along then"
}

test "a speaker is parted from one whose sentence ends in a quotation" {
  style = Style { ..english, max_line_length: 42 }
  expect rebroken(`- "Are you coming with us tonight?" - No, I'm staying.`, style)
    == "- \"Are you coming with us tonight?\"\n- No, I'm staying."
}

test "a speaker is parted after the end of a sentence in any script" {
  for mark in marks_with("Sentence_Terminal") {
    expect rebroken("- Well{mark} - No, not just now.") == "- Well{mark}\n- No, not just now."
  }
}

test "a speaker is parted from one who is cut off, or who asks in Greek" {
  first = each("- Well, I--", "- Well, I—", "- Θα έρθεις;")
  expect rebroken("{first} - No, not just now.") == "{first}\n- No, not just now."
}

test "a second speaker's dash starts a line, whichever dash cut the first off" {
  first = "- I was only going to say" + each("–", "-", "\u{2015}", " —", " --")
  expect repaired_text("{first} - No, you were not going.") == "{first}\n- No, you were not going."
}

// Unicode's property also has a few signs of arithmetic, such as the minus.
fn all_dashes() -> List<Char> {
  marks_with("Dash").filter(mark => unicode.category(mark) is :dash_punctuation)
}

test "any dash cuts a speaker off, on their word or after it" {
  front = each("- ", "") + each("Well", "Well ", "Well-", "Well -", "\"Well\" ")
  for dash in all_dashes() {
    expect rebroken("{front}{dash} - No, not just now.") == "{front}{dash}\n- No, not just now."
  }
}

test "a speaker who has said nothing isn't cut off" {
  marks = each("", " -", " \"", " « -")
  for dash in all_dashes() {
    reply = "{dash}{marks} - No"
    expect rebroken("\n\n{reply}") == reply
    expect rebroken("\n\n- Go. {reply}") == "- Go.\n{reply}"
    expect rebroken_webvtt("\n\nGo <v Bob>{reply}") == "Go\n<v Bob>{reply}"
  }
}

test "a tag on a line of its own costs the speakers no line" {
  expect rebroken("<i>\n- Yes.\n- No.\n</i>") == "<i> - Yes.\n- No. </i>"
  expect rebroken("<i>- Yes.\n- No.\n</i>") == "<i>- Yes.\n- No.\n</i>"
}

test "a line with only an invisible mark isn't joined to the speaker below" {
  text = "\u{202b}\n- Yes.\n- No."
  report = report_on_text(text)
  expect report.subtitles == [shown(100, 300, text)]
  expect report.problems == [Problem { index: 0, faults: [:too_many_lines] }]
}

// Labels

test "a named speaker isn't joined to the line above" {
  expect repaired_text("JOHN: Are you\ncoming tonight?\nMARY: No.")
    == "JOHN: Are you coming tonight?\nMARY: No."
  expect repaired_text("JOHN: Are you\ncoming with us this evening?\nMAN 2: No.")
    == "JOHN: Are you coming with us this evening?\nMAN 2: No."
}

test "named speakers who don't fit on their own lines go to a person" {
  text = "JOHN: Are you coming with us to the old station?\nMARY: No."
  expect repaired_text(text) == text
  expect report_on_text(text).problems == [Problem { index: 0, faults: [:line_too_long] }]
}

test "a label is found behind tags and invisible marks, and with a space before its colon" {
  label = each(
    "<i>ANN:</i>",
    `{\an8} A B C:`,
    "<font a b c d>ANN</font>:",
    "\u{202b}ANN:\u{200f}",
    "ZOÉ :",
  )
  expect rebroken("So\nso\n{label} No") == "So so\n{label} No"
}

// Voices

test "a voice begins a new speaker, but never makes a passing subtitle fail" {
  expect repaired_text("<v Ann>Are you\ncoming tonight?\n<v Bob>No.", :webvtt)
    == "<v Ann>Are you coming tonight?\n<v Bob>No."
  expect report_on_text("<v Ann>Coming? <v Bob>No.", :webvtt).outcome is :passed
}

test "a voice that stands alone stays with the word after it" {
  expect rebroken_webvtt("Well then </v> <v Bob> No, not now.")
    == "Well then </v>\n<v Bob> No, not now."
  expect rebroken_webvtt("So\nso\n<i> <v Bob>No") == "So so\n<i> <v Bob>No"
  expect rebroken_webvtt("So\nso <v Bob>\nNo") == "So so\n<v Bob> No"
}

test "a voice and a dash or a label beside it are one speaker" {
  reply = each("- <v Bob>No", "<v Bob>- No", "<v Bob> - No", "<v Bob>BOB: No")
  expect rebroken_webvtt("So\nso\n{reply}") == "So so\n{reply}"
  expect rebroken_webvtt("\nSo\nso? {reply}") == "So so?\n{reply}"
  expect rebroken_webvtt("<v Ann>\n- Yes\n<v Bob>\n- No") == "<v Ann> - Yes\n<v Bob> - No"
}

test "a voice is parted from any word before it" {
  last = each("the", "wait -", "ten&nbsp;", "<v Ann>-")
  expect rebroken_webvtt("\n\n{last} <v Bob>No") == "{last}\n<v Bob>No"
}

// Drawn dialogue

// Dialogue is built from parts that mustn't be broken, so a test knows where a line may begin
// without having to recognize any mark.
table Phrase | text: Str {
  short      | "so"
  long       | "yesterday"
  question   | "demain ?"
  quoted     | "« oui »"
  bracketed  | "( ici )"
  spanish    | "¿ qué"
  comma      | "so ،"
  percent    | "100 %"
  price      | "5 € net"
  last_price | "5 €,"
  section    | "(§ 218)"
  aside      | "wait -"
  range      | "from –5"
  no_break   | "10\u{a0}km"
  both_kinds | "«\u{202f}non\u{202f}» !"
}

table Opening | text: Str {
  hyphen      | "- "
  attached    | "-"
  long_dash   | "— "
  no_break    | "–\u{a0}"
  quotation   | "- « "
  tight       | "-« "
}

table Ending  | text: Str {
  period      | "."
  ellipsis    | "…"
  straight    | "?\""
  single      | "!'"
  curly       | ".”"
  german      | ".“"
  bracket     | "!)"
  french      | " ?"
  guillemet   | " ? »"
  set_off     | " ?\""
  no_break    | "\u{a0}!\u{a0}»"
  mixed       | " !\u{a0}»"
  arabic      | "؟"
  hindi       | "।"
  japanese    | "。」"
  cut_off     | "—"
  typed_cut   | "--\""
  short_cut   | "–"
  lone_cut    | " -"
  quoted_cut  | " -- »"
  french_cut  | "\u{a0}\u{2015}"
  greek       | ";"
  erotimatiko | "\u{37e}"
  armenian    | "։"
  amharic     | " ።"
}

type Phrases = List<Phrase> where it.size <= 3
data Speech { opening: Opening, phrases: Phrases, ending: Ending, has_own_line: Bool }
type Dialogue = List<Speech> where 1 <= it.size <= 3

fn Speech.parts(self) -> List<Text> {
  var parts = @phrases.map(phrase => copy phrase.text) + ["go{@ending.text}"]
  parts[0] = "{@opening.text}{parts[0]}"
  parts
}

test "speakers get their own lines, and marks stay with their words" (
  dialogue: Dialogue,
  width: Width,
  max_lines: LineCount,
) {
  var text = ""
  for index, speech in dialogue {
    if index > 0 {
      text.add(if speech.has_own_line { "\n" } else { " " })
    }

    text.add(speech.parts().join(" "))
  }

  expect_best_of(
    layouts_apart(dialogue.map(speech => speech.parts())),
    text,
    screen(width, max_lines),
  )
}

table Dash | text: Str {
  hyphen   | "-"
  short    | "–"
  long     | "—"
  typed    | "--"
}

test "a speaker with no dash is parted from the next, however their sentence ends" (
  question: Phrases,
  ending: Ending,
  dash: Dash,
  reply: Phrases,
  width: Width,
  max_lines: LineCount,
) {
  first = question.map(phrase => copy phrase.text) + ["go{ending.text}"]
  second: List<Text> = ["{dash.text} no"] + reply.map(phrase => copy phrase.text)
  expect_best_of(
    layouts_apart([first, second]),
    (first + second).join(" "),
    screen(width, max_lines),
  )
}

table Heading | text: Str       | is_label: Bool {
  single      | "ANN:"          | true
  initial     | "A:"            | true
  numbered    | "MAN 2:"        | true
  three_words | "2º OLD MAN:"   | true
  bracketed   | "ANN (V.O.):"   | true
  no_break    | "ZOÉ\u{a0}:"    | true
  cyrillic    | "ЮЛЯ:"          | true
  mixed       | "男 A:"         | true
  four_words  | "MY OLD MAN 2:" | false
  small       | "Ann:"          | false
  small_first | "old MAN:"      | false
  small_greek | "Aβ:"           | false
  digits      | "10:"           | false
  caseless    | "男:"           | false
  no_colon    | "ANN"           | false
  inner_colon | "ANN:SO"        | false
}

test "a line is kept from the one above just when it starts with a label" (
  above: Phrases,
  below: Phrases,
  has_own_line: Bool,
  width: Width,
  max_lines: LineCount,
) {
  first = above.map(phrase => copy phrase.text) + ["go"]
  for heading in Heading.all {
    second = heading.text.words().map(word => copy word) + below.map(phrase => copy phrase.text)
    allowed = if heading.is_label and has_own_line {
      layouts_apart([first, second])
    } else {
      all_layouts(first + second)
    }

    // The blank lines see to it that the text has to be rebroken.
    space = if has_own_line { "\n" } else { " " }
    expect_best_of(
      allowed,
      "\n\n\n\n{first.join(" ")}{space}{second.join(" ")}",
      screen(width, max_lines),
    )
  }
}

type Speeches = List<(Phrases, Bool)> where 1 <= it.size <= 3

test "each voice gets its own lines" (speeches: Speeches, width: Width, max_lines: LineCount) {
  voice = each("<v Ann Lee>", "<i><v.loud Bob>")
  var text = "\n\n\n\n", spoken = List<List<Text>>()
  for (phrases, has_own_line) in speeches {
    parts: List<Text> = ["{voice}go"] + phrases.map(phrase => copy phrase.text)
    text.add("{if has_own_line { "\n" } else { " " }}{parts.join(" ")}")
    spoken.push(parts)
  }

  expect_best_of(layouts_apart(spoken), text, screen(width, max_lines), :webvtt)
}
