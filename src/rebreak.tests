// src/speakers.tests and src/songs.tests have the cases for speakers and songs.
import random
import ./layouts { all_layouts, expect_best_of, rebroken, rebroken_webvtt }
import ./samples { english, marks_with, pick }
import ./style { LineCount, Style }

// Plain words

test "a long line is broken evenly, with the longer part below in a tie" {
  expect rebroken("We should have left an hour ago") == "We should have\nleft an hour ago"
  expect rebroken("Nothing nothing nothing") == "Nothing\nnothing nothing"
}

test "lines are joined when there are too many" {
  expect rebroken("One \r\ntwo\n\nthree") == "One two three"
  expect rebroken("\n\n\n") == ""
}

test "a break moves away from a word that shouldn't end a line" {
  expect rebroken("We walked to the\nold station") == "We walked\nto the old station"
}

test "a bad ending is accepted if nothing else fits" {
  expect rebroken("Everybody wants the international prize")
    == "Everybody wants the\ninternational prize"
}

test "a text that passes, or can't be improved, keeps even its spacing" {
  text = each(
    "Yes,\n I  know that ",
    "Well? - No.",
    "Everybody  wants the\ninternational prize",
    "There is far too much here  for two short lines",
    "Donaudampfschifffahrtsgesellschaft",
  )

  expect rebroken(text) == text
}

test "any text is either left alone or made to fit" (pieces: List<Text>, style: Style) {
  text = pieces.join(" ")
  found = rebroken(text, style)
  expect found == text or LineRules(style).fits(found)
}

const vocabulary: List<Text> = ["a", "the", "I", "went", "home", "yesterday", "extraordinarily"]
type Choice = Int where 0 <= it < 7
type Choices = List<Choice> where 1 <= it.size <= 9

test "no other layout is better" (choices: Choices, max_lines: LineCount) {
  words = choices.map(choice => vocabulary[choice])
  expect_best_of(all_layouts(words), words.join(" "), Style { ..english, max_lines })
}

// Marks and no-break spaces

test "a mark that's set off by a space stays with its word" {
  expect rebroken("Tu viens demain ? Oui, bien sûr") == "Tu viens demain ?\nOui, bien sûr"
  expect rebroken("Elle a dit « absolument »") == "Elle a dit\n« absolument »"
  expect rebroken("- Incomprehensibility") == "- Incomprehensibility"
}

test "a straight quotation mark that's set off stays with both its words" {
  expect rebroken(`He told them " never again " twice`) == "He told them \" never\nagain \" twice"
}

test "an Arabic comma that's set off by a space doesn't begin a line" {
  expect rebroken("سنذهب إلى هناك ، ثم نعود غدا") == "سنذهب إلى هناك ،\nثم نعود غدا"
}

test "no script's mark for the end of a clause begins a line" {
  for mark in marks_with("Terminal_Punctuation") {
    expect rebroken("Tu viens demain {mark} Oui, bien sûr")
      == "Tu viens demain {mark}\nOui, bien sûr"
  }
}

test "a line is never broken at a no-break space, even one that's next to a space" {
  space = each("\u{a0}", "\u{202f}", "\u{2007}")
  joint = each(space, "{space} ", " {space}", " {space} ")
  expect rebroken("We all ran ten{joint}miles uphill") == "We all ran\nten{joint}miles uphill"
  expect rebroken("Extraordinarily{joint}lengthy") == "Extraordinarily{joint}lengthy"
}

// Tags

test "a tab that would make a tag if it became a space becomes a line break" {
  expect rebroken("A <font\tb> is\nnot\none") == "A <font\nb> is not one"
}

test "what looks like a tag once a tag is taken out of it is still text" {
  expect rebroken("Eighteen letters, <<i>b>") == "Eighteen\nletters, <<i>b>"
}

test "a tag that's set off by a space moves a break only if there's no room for the space" {
  expect rebroken("Nothing nothing nothing </i>") == "Nothing\nnothing nothing </i>"
  expect rebroken("<i> Twenty letters long.") == "<i> Twenty\nletters long."
}

test "a WebVTT tag that stands alone stays with its word" {
  expect rebroken_webvtt("go \{\\an8\n<em> I<FONT\n<font") == "go \{\\an8\n<em> I<FONT <font"
}

// None of these has a space outside a tag, and a line has its closers before its openers. So they
// make a new tag only if lines are joined.
const closers: List<Text> = [
  "x>",
  "y}",
  "<i>so",
  "<font a  b>we",
  `go{\a b}`,
  "<em>",
  `{so}`,
  "home",
]

const openers: List<Text> = ["<font", "I<FONT", `{\an8`, `{\`, "<", `{`, "<i", "yesterday"]

test "the best layout is chosen of those that break no tag and make none" (
  seed: u64,
  max_lines: LineCount,
) {
  markup = each(Markup.all)
  var rng = random.new(seed), words = List<Text>(), lines = List<Text>()
  for _ in 0..2 + rng.below(3) {
    line = List.filled_by(rng.below(2), _ => pick(edit rng, closers)) + [pick(edit rng, openers)]
    words.extend(line)
    lines.push(line.join(" "))
  }

  // In WebVTT <em> is a tag that stands alone at the start of its line, so it stays with its word.
  allowed =
    all_layouts(words).filter(layout => not (markup is :webvtt and layout.contains("<em>\n")))
  expect_best_of(allowed, lines.join("\n"), Style { ..english, max_lines }, markup)
}
