import ./samples { english }
import ./style { LineCount, Style }

// English has two lines of 20 characters.
fn rebroken(text: Str, style: Style = english) -> Text { rebreak(text, LineRules(style)) }

test "a long line is broken evenly, with the longer part below in a tie" {
  expect rebroken("We should have left an hour ago") == "We should have\nleft an hour ago"
  expect rebroken("Nothing nothing nothing") == "Nothing\nnothing nothing"
}

test "lines are joined when there are too many" {
  expect rebroken("One \r\ntwo\n\nthree") == "One two three"
  expect rebroken("\n\n\n") == ""
}

test "a break moves away from a word that shouldn't end a line" {
  expect rebroken("We walked to the\nold station") == "We walked\nto the old station"
}

test "a bad ending is accepted if nothing else fits" {
  expect rebroken("Everybody wants the international prize")
    == "Everybody wants the\ninternational prize"
}

test "a text that passes, or can't be improved, keeps even its spacing" {
  text = each(
    "Yes,\n I  know that ",
    "Everybody  wants the\ninternational prize",
    "There is far too much here  for two short lines",
    "Donaudampfschifffahrtsgesellschaft",
  )

  expect rebroken(text) == text
}

test "each speaker keeps their own lines" {
  dialogue = "- Are you coming with us?\n- No."
  expect rebroken(dialogue) == dialogue
  expect rebroken(dialogue, Style { ..english, max_lines: 3 })
    == "- Are you\ncoming with us?\n- No."
}

test "two speakers on one long line are parted" {
  expect rebroken("- Well? - No, not just now.") == "- Well?\n- No, not just now."
}

test "a dash inside a line isn't made to look like a new speaker" {
  expect rebroken("Wait right here - or come along") == "Wait right here -\nor come along"
}

test "a mark that's set off by a space stays with its word" {
  expect rebroken("Tu viens demain ? Oui, bien sûr") == "Tu viens demain ?\nOui, bien sûr"
  expect rebroken("Elle a dit « absolument »") == "Elle a dit\n« absolument »"
  expect rebroken("- Incomprehensibility") == "- Incomprehensibility"
}

test "any text is either left alone or made to fit" (pieces: List<Text>, style: Style) {
  text = pieces.join(" ")
  found = rebroken(text, style)
  expect found == text or LineRules(style).fits(found)
}

const vocabulary: List<Text> = ["a", "the", "I", "went", "home", "yesterday", "extraordinarily"]
type Choice = Int where 0 <= it < 7
type Choices = List<Choice> where 1 <= it.size <= 9

// Every way to put a space or a line break between the words.
fn all_layouts(words: [Text]) -> List<Text> {
  if words.size == 1 { return copy words }
  all_layouts(words[1..]).flat_map(rest => ["{words[0]} {rest}", "{words[0]}\n{rest}"])
}

fn rank(text: Str) -> (Int, Int, Int) {
  lines = text.lines()
  bad_endings = lines[..lines.size - 1].count(line => line.ends_with("a") or line.ends_with("the"))
  (bad_endings, lines.size, lines.sum(line => line.size * line.size))
}

test "no other layout is better" (choices: Choices, max_lines: LineCount) {
  words = choices.map(choice => vocabulary[choice])
  text = words.join(" ")
  fitting = all_layouts(words).filter(layout => {
    layout.lines().size <= max_lines and layout.lines().all(line => line.size <= 20)
  })

  found = rebroken(text, Style { ..english, max_lines })
  if fitting.is_empty() {
    expect found == text
  } else {
    expect fitting.has(found) and fitting.all(other => rank(found) <= rank(other))
  }
}
