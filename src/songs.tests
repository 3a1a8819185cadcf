// How a song's notes, a § and a currency sign limit where lines are broken.
import random
import ./layouts { expect_best_of, rebroken, rebroken_webvtt, screen, Width }
import ./repair { Problem, repaired_text, report_on_text }
import ./samples { english, pick }
import ./style { LineCount, Style }

test "a song is broken between its notes" {
  (text, expected) = each(
    (
      "♪ We walked all the way ♪\n♪ Back to the old\nstation house ♪",
      "♪ We walked all the way ♪\n♪ Back to the old station house ♪",
    ),
    (
      "♪ We walked all the way home ♪ ♪ Back to the old station ♪",
      "♪ We walked all the way home ♪\n♪ Back to the old station ♪",
    ),
    ("<i>♪ Oh\nmy love ♪</i>\n<i>♪ Stay ♪</i>", "<i>♪ Oh my love ♪</i>\n<i>♪ Stay ♪</i>"),
  )

  note = each("♪", "#")
  expect repaired_text(text.replace("♪", note)) == expected.replace("♪", note)
}

test "a song that doesn't fit goes to a person, but one that passes may have two on a line" {
  text = "♪ We walked all the way back to our houses ♪\n♪ And the very last train had gone by ♪"
  expect repaired_text(text) == text
  expect report_on_text(text).problems == [Problem { index: 0, faults: [:line_too_long] }]
  expect report_on_text("♪ Oh my love ♪ ♪ Stay ♪").outcome is :passed
}

test "♬ starts no song, and a note ends no sentence" {
  (text, expected) = each(
    ("Hush.\n♪ Oh\nmy love ♪", "Hush.\n♪ Oh my love ♪"),
    ("Hush.\n♬ Oh\nmy love ♬", "Hush. ♬ Oh my love ♬"),
    ("♪ Oh ♪ - Stop\nthat\nnow!", "♪ Oh ♪ - Stop that now!"),
  )

  expect repaired_text(text) == expected
}

test "a currency sign or a § stays with its number" {
  expect repaired_text("Il nous a demandé plus de 500 € pour réparer notre voiture.")
    == "Il nous a demandé plus de\n500 € pour réparer notre voiture."
  expect repaired_text("Nach dem alten Gesetz gilt § 218 auch in diesem Fall hier.")
    == "Nach dem alten Gesetz gilt § 218\nauch in diesem Fall hier."
}

test "a song starts its line even behind a no-break space" {
  expect rebroken("So\nso\n\u{a0} ♪ Oh ♪") == "So so\n\u{a0} ♪ Oh ♪"
}

test "a song takes in tags from the line above, but nothing that can be seen" {
  expect rebroken_webvtt("<i>\n♪ Oh ♪\n<v Bob>\n♪ No ♪") == "<i> ♪ Oh ♪\n<v Bob> ♪ No ♪"
  expect rebroken_webvtt("- <v Bob>\n♪ Oh\nno ♪") == "- <v Bob>\n♪ Oh no ♪"
}

test "a speaker, unlike a song, may join a dash and a voice on the line above" {
  expect rebroken_webvtt("- <v Bob>\nBOB: Oh\nno") == "- <v Bob> BOB: Oh no"
}

test "a voice just after a line's opening note is that line's singer" {
  expect rebroken_webvtt("So\nso\n♪ <v Bob>No ♪") == "So so\n♪ <v Bob>No ♪"
}

test "a text is left as it is if a new voice could only start a line by leaving a note" {
  text = each("So\nso\n♪ Oh ♪ <v Bob>No", "So\nso\nSing <v Bob>♪ Oh ♪", "So\nso\nSing <v Bob> ♪ Oh")
  expect rebroken_webvtt(text) == text
  expect rebroken_webvtt("\n\n♪ Oh ♪ <v Bob>♪ No ♪") == "♪ Oh ♪\n<v Bob>♪ No ♪"
  expect rebroken_webvtt("\n♪ Oh ♪ <v Bob>\nNo") == "♪ Oh ♪\n<v Bob> No"
  expect rebroken_webvtt("\n\n5 € <v Bob>No") == "5 €\n<v Bob>No"
}

table Token  | text: Str   | is_note: Bool | is_sign: Bool {
  note       | "♪"         | true          | false
  notes      | "♫#♪"       | true          | false
  hash       | "#"         | true          | false
  section    | "§"         | false         | true
  dollar     | "$"         | false         | true
  rupee      | "₹"         | false         | true
  number_one | "#1"        | false         | false
  sung       | "so♪"       | false         | false
  price      | "5€"        | false         | false
  long       | "yesterday" | false         | false
}

type Song = List<(Token, Bool)> where 1 <= it.size <= 9

test "a song gets the best layout that keeps its notes and signs with their words" (
  song: Song,
  width: Width,
  max_lines: LineCount,
) {
  var text = "\n\n\n\n{song[0].0.text}", allowed: List<Text> = [song[0].0.text]
  for index in 1..song.size {
    (previous, (token, starts_line)) = (song[index - 1].0, song[index])
    is_followed = song.get(index + 1) is some((_, false))
    joints: List<Text> = if starts_line and token.is_note and is_followed {
      ["\n"]
    } else if not starts_line
        and (previous.is_sign or token.is_sign or previous.is_note != token.is_note) {
      [" "]
    } else {
      [" ", "\n"]
    }

    text.add("{if starts_line { "\n" } else { " " }}{token.text}")
    allowed = allowed.flat_map(above => joints.map(joint => "{above}{joint}{token.text}"))
  }

  expect_best_of(allowed, text, screen(width, max_lines))
}

const written_notes: List<Text> = ["♪", "#", "<i>♫♫</i>", "\u{200f}♪", "<v.Ann>♪"]
const unseen_words: List<Text> = ["</i>", "\u{200f}", "<v.Bob>"]

const other_words: List<Text> = [
  "so", "the", "go.", "go—", "-", "-No", "ANN:", "«", "\"", "€", "<v.Bob>No", "<v.Bob>-",
]

// Each word that can be seen, and the number of its line.
fn placed_words(text: Str) -> List<(Text, Int)> {
  var placed = List<(Text, Int)>()
  for number, line in text.lines() {
    for word in line.words() {
      if not unseen_words.has(word) { placed.push((word, number)) }
    }
  }

  placed
}

test "whatever is around a note, it keeps its words, and a line that it starts" (seed: u64) {
  var rng = random.new(seed)
  words = written_notes + unseen_words + other_words
  for _ in 0..20 {
    var text = "\n\n\n\n"
    for _ in 0..1 + rng.below(10) {
      text.add("{if rng.below(5) == 0 { "\n" } else { " " }}{pick(edit rng, words)}")
    }

    style = Style { ..english, max_line_length: 6 + rng.below(15), max_lines: 4 }
    (before, after) = (placed_words(text), placed_words(rebroken(text, style, :webvtt)))
    for i in 0..before.size - 1 {
      if before[i].1 != before[i + 1].1 { continue }
      is_note = written_notes.has(before[i].0)
      if is_note != written_notes.has(before[i + 1].0) { expect after[i].1 == after[i + 1].1 }
      if is_note and i > 0 and before[i - 1].1 < before[i].1 { expect after[i - 1].1 < after[i].1 }
    }
  }
}
