import ./samples { english, shown }
import ./style { ListedWord }

// The first subtitle's faults. At 24 frames a second, English needs two frames for each character.
fn faults_of(subtitles: [Subtitle], cuts: [Int] = [], style: Style = english) -> List<Fault> {
  Checker(style, 24, cuts).faults(subtitles, 0)
}

test "a subtitle has to stay up long enough to read" {
  expect faults_of([shown(0, 10, "Hello")]) == []
  expect faults_of([shown(0, 9, "Hello")]) == [:too_fast]
}

test "even a short one has to last the minimum duration" {
  style = Style { ..english, min_duration_frames: 20 }
  expect faults_of([shown(0, 20, "No")], style: style) == []
  expect faults_of([shown(0, 19, "No")], style: style) == [:too_brief]
}

test "neighbors have to leave a gap" {
  first = shown(0, 10, "Hi")
  expect faults_of([first, shown(12, 30, "Hi")]) == []
  expect faults_of([first, shown(each(10, 11), 30, "Hi")]) == [:gap_too_small]
  expect faults_of([first, shown(each(0, 9), 30, "Hi")]) == [:overlaps_next]
}

test "a subtitle may touch a cut, or run well across it" {
  subtitles = [shown(100, 120, "Hi")]
  expect faults_of(subtitles, [99, 100, 106, 114, 120, 121]) == []
  expect faults_of(subtitles, [each(101, 105)]) == [:starts_just_before_cut]
  expect faults_of(subtitles, [each(115, 119)]) == [:ends_just_after_cut]
}

test "a subtitle that has ended by a nearby cut doesn't straddle it" {
  expect faults_of([shown(100, 104, "Hi")], [100, 104]) == []
}

fn faults_of_text(text: Str, style: Style = english) -> List<Fault> {
  faults_of([shown(0, 500, text)], style: style)
}

test "a subtitle has to fit on the screen" {
  expect faults_of_text(each("", "Twenty letters long.\r\nTwenty letters long.")) == []
  expect faults_of_text("e\u{301}".repeat(20)) == []
  expect faults_of_text("Short\nTwenty-one characters") == [:line_too_long]
  expect faults_of_text("One\ntwo\nthree") == [:too_many_lines]
}

test "a listed word can't come before a line break" {
  line = each(
    "Ask the",
    "The",
    "Ask the ",
    "Ask “the",
    "-The",
    "Ask «\u{a0}the",
    "Ask «\u{202f}the",
    "Ask Mr.",
  )
  expect faults_of_text("{line}\nBaker") == [:bad_line_ending]
}

test "a listed word may end a sentence or a subtitle, or be part of another word" {
  expect faults_of_text(each("I want to.\nDo you?", "I want\ntime to", "Go bathe\nnow")) == []
}

test "listed words are matched in any script" {
  style = Style { ..english, no_break_after: ["jusqu'à", "на", "&"] }
  word = each("Jusqu’a\u{300}", "НА", "&")
  expect faults_of_text("{word}\nx", style) == [:bad_line_ending]
  expect faults_of_text("?\nx", style) == []
}

// The proofs take the count of characters and of listed words as given, so these tests build texts
// from parts whose answers are known.
table Word   | text: Str            | characters: Int | is_listed: Bool {
  plain      | "home"               | 4               | false
  listed     | "the"                | 3               | true
  shouted    | "TO"                 | 2               | true
  quoted     | "(“A"                | 3               | true
  title      | "mr."                | 3               | true
  final      | "to."                | 3               | false
  containing | "bathe"              | 5               | false
  accented   | "a\u{300}"           | 1               | false
  joined     | "10\u{a0}km"         | 5               | false
  flag       | "\u{1f1eb}\u{1f1f7}" | 1               | false
}

table Space | text: Str | is_break: Bool {
  single    | " "       | false
  wide      | " \t "    | false
  line      | "\n"      | true
  windows   | "\r\n"    | true
  padded    | " \n "    | true
  blank     | "\n\n"    | true
}

fn spaced(first: Word, rest: [(Space, Word)]) -> Text {
  first.text + rest.map(((space, word)) => "{space.text}{word.text}").join("")
}

test "whatever stands between two words is read as one character" (
  first: Word,
  rest: List<(Space, Word)>,
) {
  frames = 2 * (first.characters + rest.sum(((_, word)) => 1 + word.characters))
  text = spaced(first, rest)
  expect not faults_of([shown(0, frames, text)]).has(:too_fast)
  expect faults_of([shown(0, frames - 1, text)]).has(:too_fast)
}

test "a listed word is counted just where a line break follows it" (
  first: Word,
  rest: List<(Space, Word)>,
) {
  var previous = first, bad_endings = 0
  for (space, word) in rest {
    bad_endings += Int(previous.is_listed and space.is_break)
    previous = word
  }

  expect LineRules(english).count_bad_endings(spaced(first, rest)) == bad_endings
}

test "a listed word is found when no plain space comes before it" {
  line = each("Go to\u{a0}the", "Wait—the", "Wait...the")
  expect faults_of_text("{line}\nbaker") == [:bad_line_ending]
}

test "a listed word is found in Turkish capitals, but i and ı are different letters" {
  turkish = Style { ..english, no_break_after: ["ile", "bazı"] }
  expect faults_of_text(each("İle\nx", "BAZI\nx"), turkish) == [:bad_line_ending]
  expect faults_of_text(each("ıle\nx", "bazi\nx"), turkish) == []
}

test "the apostrophe that begins a listed word is part of it" {
  dutch = Style { ..english, no_break_after: ["'t"] }
  expect faults_of_text("Meneer T\nkomt", dutch) == []
  expect faults_of_text(each("In 't\nhuis", "In ‘t\nhuis"), dutch) == [:bad_line_ending]
}

table Entry | lower: Str | title: Str | upper: Str {
  english   | "in"       | "In"       | "IN"
  elided    | "'t"       | "’t"       | "’T"
  french    | "jusqu'à"  | "Jusqu’à"  | "JUSQU'A\u{300}"
  german    | "außer"    | "Außer"    | "AUSSER"
  greek     | "της"      | "Της"      | "ΤΗΣ"
  dotted    | "için"     | "İçin"     | "İÇI\u{307}N"
  dotless   | "bazı"     | "Bazı"     | "BAZI"
  symbol    | "&"        | "&"        | "&"
}

fn Entry.spellings(self) -> [Str; 3] { [@lower, @title, @upper] }

table Before | text: Str      | is_apart: Bool {
  nothing    | ""             | true
  space      | "so "          | true
  no_break   | "so\u{a0}"     | true
  thin       | "so\u{2009}"   | true
  quotation  | "so (“"        | true
  guillemet  | "so «\u{202f}" | true
  speaker    | "-"            | true
  dash       | "so—"          | true
  typed_dash | "so--\""       | true
  ellipsis   | "so…"          | true
  dots       | "so..."        | true
  letters    | "so"           | false
  compound   | "drive-"       | false
  initials   | "U.S."         | false
}

table After | text: Str  | is_apart: Bool {
  nothing   | ""         | true
  no_break  | "\u{a0}"   | true
  spaces    | " \u{a0} " | true
  period    | "."        | false
  dots      | "..."      | false
  dash      | "—"        | false
  letters   | "so"       | false
  word      | "\u{a0}so" | false
}

test "a line ends badly just when its last word is the listed one, in any case" {
  (listed, before, after) = (each(Entry.all), each(Before.all), each(After.all))
  for listed_as in listed.spellings() {
    rules = LineRules(Style { ..english, no_break_after: [ListedWord(listed_as)] })
    for written in Entry.all {
      is_bad = written == listed and before.is_apart and after.is_apart
      for word in written.spellings() {
        expect rules.count_bad_endings("{before.text}{word}{after.text}\nx") == Int(is_bad)
      }
    }
  }
}
