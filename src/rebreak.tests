import random
import unicode
import ./layouts {
  all_layouts, expect_best_of, layouts_apart, rebroken, rebroken_webvtt, screen, Width,
}
import ./samples { english, pick }
import ./style { LineCount, Style }

test "a long line is broken evenly, with the longer part below in a tie" {
  expect rebroken("We should have left an hour ago") == "We should have\nleft an hour ago"
  expect rebroken("Nothing nothing nothing") == "Nothing\nnothing nothing"
}

test "lines are joined when there are too many" {
  expect rebroken("One \r\ntwo\n\nthree") == "One two three"
  expect rebroken("\n\n\n") == ""
}

test "a break moves away from a word that shouldn't end a line" {
  expect rebroken("We walked to the\nold station") == "We walked\nto the old station"
}

test "a bad ending is accepted if nothing else fits" {
  expect rebroken("Everybody wants the international prize")
    == "Everybody wants the\ninternational prize"
}

test "a text that passes, or can't be improved, keeps even its spacing" {
  text = each(
    "Yes,\n I  know that ",
    "Well? - No.",
    "Everybody  wants the\ninternational prize",
    "There is far too much here  for two short lines",
    "Donaudampfschifffahrtsgesellschaft",
  )

  expect rebroken(text) == text
}

test "each speaker keeps their own lines" {
  dialogue = "- Are you coming with us?\n- No."
  expect rebroken(dialogue) == dialogue
  expect rebroken(dialogue, Style { ..english, max_lines: 3 })
    == "- Are you\ncoming with us?\n- No."
}

test "two speakers on one long line are parted" {
  expect rebroken("- Well? - No, not just now.") == "- Well?\n- No, not just now."
  expect rebroken("Are you there? - Yes, right here") == "Are you there?\n- Yes, right here"
}

test "a speaker is parted from one whose sentence ends in a quotation" {
  style = Style { ..english, max_line_length: 42 }
  expect rebroken(`- "Are you coming with us tonight?" - No, I'm staying.`, style)
    == "- \"Are you coming with us tonight?\"\n- No, I'm staying."
}

test "a speaker is parted from one who is cut off, or who asks in Greek" {
  first = each("- Well, I--", "- Well, I—", "- Θα έρθεις;")
  expect rebroken("{first} - No, not just now.") == "{first}\n- No, not just now."
}

test "an Arabic comma that's set off by a space doesn't begin a line" {
  expect rebroken("سنذهب إلى هناك ، ثم نعود غدا") == "سنذهب إلى هناك ،\nثم نعود غدا"
}

test "a second speaker's dash isn't left on a line of its own" {
  dialogue = "- Well? - Incomprehensibility"
  expect rebroken(dialogue, Style { ..english, max_lines: 3 }) == dialogue
}

test "a dash inside a line isn't made to look like a new speaker" {
  expect rebroken("Wait right here - or come along") == "Wait right here -\nor come along"
  expect rebroken(`- " - Well, come along then`) == "- \" - Well,\ncome along then"
}

test "after a speaker with no dash, a dash has to stand alone between a sentence and a word" {
  line =
    each("Go? -No", "Go?- No", "Go? -\u{a0}No", "Go, - no", "Go? -", "Go? - </i>", "Go? - \u{a0}")
  expect rebroken("So\nso\n{line}") == "So so {line}"
  expect rebroken("So\nGo? -\nNo") == "So Go? - No"
  expect rebroken("So\nso\n<i>Go?</i> <b>-</b> No") == "So so <i>Go?</i>\n<b>-</b> No"
}

test "a label is found behind tags and invisible marks, and with a space before its colon" {
  label = each(
    "<i>ANN:</i>",
    `{\an8} A B C:`,
    "<font a b c d>ANN</font>:",
    "\u{202b}ANN:\u{200f}",
    "ZOÉ :",
  )
  expect rebroken("So\nso\n{label} No") == "So so\n{label} No"
}

test "a mark that's set off by a space stays with its word" {
  expect rebroken("Tu viens demain ? Oui, bien sûr") == "Tu viens demain ?\nOui, bien sûr"
  expect rebroken("Elle a dit « absolument »") == "Elle a dit\n« absolument »"
  expect rebroken("- Incomprehensibility") == "- Incomprehensibility"
}

test "a straight quotation mark that's set off stays with both its words" {
  expect rebroken(`He told them " never again " twice`) == "He told them \" never\nagain \" twice"
}

test "a line is never broken at a no-break space, even one that's next to a space" {
  space = each("\u{a0}", "\u{202f}", "\u{2007}")
  joint = each(space, "{space} ", " {space}", " {space} ")
  expect rebroken("We all ran ten{joint}miles uphill") == "We all ran\nten{joint}miles uphill"
  expect rebroken("Extraordinarily{joint}lengthy") == "Extraordinarily{joint}lengthy"
}

// Every character that has this Unicode property.
fn marks_with(property: Str) -> List<Char> {
  var marks = List<Char>()
  for range in (unicode.property_ranges(property) else panic("no such property")).chunks(2) {
    for code in range[0]..=range[1] { marks.push(Char.of(u32(code)) else panic("not a character")) }
  }

  marks
}

test "a speaker is parted after the end of a sentence in any script" {
  for mark in marks_with("Sentence_Terminal") {
    expect rebroken("- Well{mark} - No, not just now.") == "- Well{mark}\n- No, not just now."
  }
}

// Unicode's property also has a few signs of arithmetic, such as the minus.
fn all_dashes() -> List<Char> {
  marks_with("Dash").filter(mark => unicode.category(mark) is :dash_punctuation)
}

test "any dash cuts a speaker off, on their word or after it" {
  front = each("- ", "") + each("Well", "Well ", "Well-", "Well -", "\"Well\" ")
  for dash in all_dashes() {
    expect rebroken("{front}{dash} - No, not just now.") == "{front}{dash}\n- No, not just now."
  }
}

test "a speaker who has said nothing isn't cut off" {
  marks = each("", " -", " \"", " « -")
  for dash in all_dashes() {
    reply = "{dash}{marks} - No"
    expect rebroken("\n\n{reply}") == reply
    expect rebroken("\n\n- Go. {reply}") == "- Go.\n{reply}"
    expect rebroken_webvtt("\n\nGo <v Bob>{reply}") == "Go\n<v Bob>{reply}"
  }
}

test "no script's mark for the end of a clause begins a line" {
  for mark in marks_with("Terminal_Punctuation") {
    expect rebroken("Tu viens demain {mark} Oui, bien sûr")
      == "Tu viens demain {mark}\nOui, bien sûr"
  }
}

test "any text is either left alone or made to fit" (pieces: List<Text>, style: Style) {
  text = pieces.join(" ")
  found = rebroken(text, style)
  expect found == text or LineRules(style).fits(found)
}

const vocabulary: List<Text> = ["a", "the", "I", "went", "home", "yesterday", "extraordinarily"]
type Choice = Int where 0 <= it < 7
type Choices = List<Choice> where 1 <= it.size <= 9

test "no other layout is better" (choices: Choices, max_lines: LineCount) {
  words = choices.map(choice => vocabulary[choice])
  expect_best_of(all_layouts(words), words.join(" "), Style { ..english, max_lines })
}

test "a tab that would make a tag if it became a space becomes a line break" {
  expect rebroken("A <font\tb> is\nnot\none") == "A <font\nb> is not one"
}

test "what looks like a tag once a tag is taken out of it is still text" {
  expect rebroken("Eighteen letters, <<i>b>") == "Eighteen\nletters, <<i>b>"
}

test "a tag that's set off by a space moves a break only if there's no room for the space" {
  expect rebroken("Nothing nothing nothing </i>") == "Nothing\nnothing nothing </i>"
  expect rebroken("<i> Twenty letters long.") == "<i> Twenty\nletters long."
}

test "a tag on a line of its own costs the speakers no line" {
  expect rebroken("<i>\n- Yes.\n- No.\n</i>") == "<i> - Yes.\n- No. </i>"
  expect rebroken("<i>- Yes.\n- No.\n</i>") == "<i>- Yes.\n- No.\n</i>"
}

// None of these has a space outside a tag, and a line has its closers before its openers. So they
// make a new tag only if lines are joined.
const closers: List<Text> = [
  "x>",
  "y}",
  "<i>so",
  "<font a  b>we",
  `go{\a b}`,
  "<em>",
  `{so}`,
  "home",
]

const openers: List<Text> = ["<font", "I<FONT", `{\an8`, `{\`, "<", `{`, "<i", "yesterday"]

test "the best layout is chosen of those that break no tag and make none" (
  seed: u64,
  max_lines: LineCount,
) {
  markup = each(Markup.all)
  var rng = random.new(seed), words = List<Text>(), lines = List<Text>()
  for _ in 0..2 + rng.below(3) {
    line = List.filled_by(rng.below(2), _ => pick(edit rng, closers)) + [pick(edit rng, openers)]
    words.extend(line)
    lines.push(line.join(" "))
  }

  // In WebVTT <em> is a tag that stands alone at the start of its line, so it stays with its word.
  allowed =
    all_layouts(words).filter(layout => not (markup is :webvtt and layout.contains("<em>\n")))
  expect_best_of(allowed, lines.join("\n"), Style { ..english, max_lines }, markup)
}

test "a WebVTT tag that stands alone stays with its word" {
  expect rebroken_webvtt("go \{\\an8\n<em> I<FONT\n<font") == "go \{\\an8\n<em> I<FONT <font"
}

// The rest of this file builds dialogue from parts that mustn't be broken, so it knows where a line
// may begin without having to recognize any mark.
table Phrase | text: Str {
  short      | "so"
  long       | "yesterday"
  question   | "demain ?"
  quoted     | "« oui »"
  bracketed  | "( ici )"
  spanish    | "¿ qué"
  comma      | "so ،"
  percent    | "100 %"
  price      | "5 € net"
  last_price | "5 €,"
  section    | "(§ 218)"
  aside      | "wait -"
  range      | "from –5"
  no_break   | "10\u{a0}km"
  both_kinds | "«\u{202f}non\u{202f}» !"
}

table Opening | text: Str {
  hyphen      | "- "
  attached    | "-"
  long_dash   | "— "
  no_break    | "–\u{a0}"
  quotation   | "- « "
  tight       | "-« "
}

table Ending  | text: Str {
  period      | "."
  ellipsis    | "…"
  straight    | "?\""
  single      | "!'"
  curly       | ".”"
  german      | ".“"
  bracket     | "!)"
  french      | " ?"
  guillemet   | " ? »"
  set_off     | " ?\""
  no_break    | "\u{a0}!\u{a0}»"
  mixed       | " !\u{a0}»"
  arabic      | "؟"
  hindi       | "।"
  japanese    | "。」"
  cut_off     | "—"
  typed_cut   | "--\""
  short_cut   | "–"
  lone_cut    | " -"
  quoted_cut  | " -- »"
  french_cut  | "\u{a0}\u{2015}"
  greek       | ";"
  erotimatiko | "\u{37e}"
  armenian    | "։"
  amharic     | " ።"
}

type Phrases = List<Phrase> where it.size <= 3
data Speech { opening: Opening, phrases: Phrases, ending: Ending, has_own_line: Bool }
type Dialogue = List<Speech> where 1 <= it.size <= 3

fn Speech.parts(self) -> List<Text> {
  var parts = @phrases.map(phrase => copy phrase.text) + ["go{@ending.text}"]
  parts[0] = "{@opening.text}{parts[0]}"
  parts
}

test "speakers get their own lines, and marks stay with their words" (
  dialogue: Dialogue,
  width: Width,
  max_lines: LineCount,
) {
  var text = ""
  for index, speech in dialogue {
    if index > 0 {
      text.add(if speech.has_own_line { "\n" } else { " " })
    }

    text.add(speech.parts().join(" "))
  }

  expect_best_of(
    layouts_apart(dialogue.map(speech => speech.parts())),
    text,
    screen(width, max_lines),
  )
}

table Dash | text: Str {
  hyphen   | "-"
  short    | "–"
  long     | "—"
  typed    | "--"
}

test "a speaker with no dash is parted from the next, however their sentence ends" (
  question: Phrases,
  ending: Ending,
  dash: Dash,
  reply: Phrases,
  width: Width,
  max_lines: LineCount,
) {
  first = question.map(phrase => copy phrase.text) + ["go{ending.text}"]
  second: List<Text> = ["{dash.text} no"] + reply.map(phrase => copy phrase.text)
  expect_best_of(
    layouts_apart([first, second]),
    (first + second).join(" "),
    screen(width, max_lines),
  )
}

table Heading | text: Str       | is_label: Bool {
  single      | "ANN:"          | true
  initial     | "A:"            | true
  numbered    | "MAN 2:"        | true
  three_words | "2º OLD MAN:"   | true
  bracketed   | "ANN (V.O.):"   | true
  no_break    | "ZOÉ\u{a0}:"    | true
  cyrillic    | "ЮЛЯ:"          | true
  mixed       | "男 A:"         | true
  four_words  | "MY OLD MAN 2:" | false
  small       | "Ann:"          | false
  small_first | "old MAN:"      | false
  small_greek | "Aβ:"           | false
  digits      | "10:"           | false
  caseless    | "男:"           | false
  no_colon    | "ANN"           | false
  inner_colon | "ANN:SO"        | false
}

test "a line is kept from the one above just when it starts with a label" (
  above: Phrases,
  below: Phrases,
  has_own_line: Bool,
  width: Width,
  max_lines: LineCount,
) {
  first = above.map(phrase => copy phrase.text) + ["go"]
  for heading in Heading.all {
    second = heading.text.words().map(word => copy word) + below.map(phrase => copy phrase.text)
    allowed = if heading.is_label and has_own_line {
      layouts_apart([first, second])
    } else {
      all_layouts(first + second)
    }

    // The blank lines see to it that the text has to be rebroken.
    space = if has_own_line { "\n" } else { " " }
    expect_best_of(
      allowed,
      "\n\n\n\n{first.join(" ")}{space}{second.join(" ")}",
      screen(width, max_lines),
    )
  }
}

test "a voice that stands alone stays with the word after it" {
  expect rebroken_webvtt("Well then </v> <v Bob> No, not now.")
    == "Well then </v>\n<v Bob> No, not now."
  expect rebroken_webvtt("So\nso\n<i> <v Bob>No") == "So so\n<i> <v Bob>No"
  expect rebroken_webvtt("So\nso <v Bob>\nNo") == "So so\n<v Bob> No"
}

test "a voice and a dash or a label beside it are one speaker" {
  reply = each("- <v Bob>No", "<v Bob>- No", "<v Bob> - No", "<v Bob>BOB: No")
  expect rebroken_webvtt("So\nso\n{reply}") == "So so\n{reply}"
  expect rebroken_webvtt("\nSo\nso? {reply}") == "So so?\n{reply}"
  expect rebroken_webvtt("<v Ann>\n- Yes\n<v Bob>\n- No") == "<v Ann> - Yes\n<v Bob> - No"
}

test "a voice is parted from any word before it" {
  last = each("the", "wait -", "ten&nbsp;", "<v Ann>-")
  expect rebroken_webvtt("\n\n{last} <v Bob>No") == "{last}\n<v Bob>No"
}

type Speeches = List<(Phrases, Bool)> where 1 <= it.size <= 3

test "each voice gets its own lines" (speeches: Speeches, width: Width, max_lines: LineCount) {
  voice = each("<v Ann Lee>", "<i><v.loud Bob>")
  var text = "\n\n\n\n", spoken = List<List<Text>>()
  for (phrases, has_own_line) in speeches {
    parts: List<Text> = ["{voice}go"] + phrases.map(phrase => copy phrase.text)
    text.add("{if has_own_line { "\n" } else { " " }}{parts.join(" ")}")
    spoken.push(parts)
  }

  expect_best_of(layouts_apart(spoken), text, screen(width, max_lines), :webvtt)
}
