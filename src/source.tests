import ./samples { shown }

fn subtitles_in(text: Str, format: Format) -> List<Subtitle> { parse(text, format, 25).subtitles }

fn bad_line(text: Str, format: Format) -> Int? {
  _ = parse(text, format, 25) catch e { return e.line }
  none
}

const one_to_two = "00:00:01,000 --> 00:00:02,000"

test "an SRT may have a byte-order mark, CR LF, settings and either kind of time" {
  text = "\u{feff}7\r\n00:00:01,019 --> 00:00:03,020 X1:40\r\n<i>Hello</i>\r\nthere.\r\n \r\n\r\n"
    + "9\r\n0:00:04.000 --> 0:00:05.000\r\nBye."
  expect subtitles_in(text, :srt)
    == [shown(25, 76, "<i>Hello</i>\nthere."), shown(100, 125, "Bye.")]
}

test "a subtitle needs no name and no text, and a file needs no subtitles" {
  expect subtitles_in(one_to_two + each("", "\n", "\r\n\r\n", "\tany --> thing"), :srt)
    == [shown(25, 50, "")]
  expect subtitles_in(each("", "\u{feff}", " \n\t\r\n"), :srt) == []
  expect subtitles_in(each("WEBVTT", "\u{feff}WEBVTT\tReel 1\nKind: captions\n", "\nWEBVTT"), :vtt)
    == []
}

test "a lone CR ends no line" {
  expect subtitles_in("{one_to_two}\na\rb\r\r\n\r\r\nc\r", :srt)
    == [shown(25, 50, "a\rb\r\n\r\nc\r")]
}

test "WebVTT may have notes, styles and regions, or subtitles that are named like them" {
  word = each("NOTE", "STYLE", "REGION")
  expect subtitles_in("WEBVTT\n\n{word} a\nb\n\n{word}\n{one_to_two}\nHi\n\n{word}", :vtt)
    == [shown(25, 50, "Hi")]
  expect bad_line("{word} a", :srt) == 1
}

test "a line of spaces is text only within a WebVTT subtitle" {
  expect subtitles_in("WEBVTT\n \nNOTE\n\t\n{one_to_two}\n \nHi\n\t\n\n \n", :vtt)
    == [shown(25, 50, " \nHi\n\t")]
  two = "{one_to_two}\nHi\n \n{one_to_two}"
  expect subtitles_in(two, :srt).size == 2 and bad_line("WEBVTT\n\n{two}", :vtt) == 6
}

test "a bad SRT is refused at the line that's at fault, in its first bad block" {
  (text, line) = each(
    ("1\n{one_to_two}\nHi.\n2\n00:00:03,000 --> 00:00:04,000\nYes.", 5),
    ("1\n00:00:61,000 --> 00:01:02,000\nHi.", 2),
    ("1\n00:00:01,000 --> 00:00:01,010\nHi.", 2),
    ("1\n00:00:02,000 --> 00:00:01,000\na --> b", 2),
    ("Hello\n", 1),
    ("\u{feff}\r\n \r\nHello\r\n\r\na --> b", 3),
    ("1\n00:00:01,000 -> 00:00:02,000\nHi.", 1),
    ("1\n00:00:01,000-->00:00:02,000\nHi.", 2),
    ("1\n00:00:01,000 -->  00:00:02,000\nHi.", 2),
    ("1\n {one_to_two}", 2),
    ("1\n{one_to_two}X1:40", 2),
    ("1\n2\n{one_to_two}\n{one_to_two}", 3),
    ("a --> b\n{one_to_two}", 1),
    ("{one_to_two}\n{one_to_two}", 2),
    ("{one_to_two}\nHi.\n\nthere.", 4),
    ("{one_to_two}\n\n2\n00:00:00,979 --> 00:00:02,000", 4),
    ("WEBVTT\n\n{one_to_two}", 1),
  )

  expect bad_line(text, :srt) == line
}

test "and so is a bad WebVTT" {
  (text, line) = each(
    ("", 1),
    ("1\n{one_to_two}\nHi.", 1),
    ("WEBVTTX\n\n{one_to_two}", 1),
    ("\nNOTE\n\nWEBVTT", 2),
    ("WEBVTT --> x", 1),
    ("WEBVTT\n{one_to_two}\nHi.", 2),
    ("WEBVTT\n\nWEBVTT", 3),
    ("WEBVTT\n\nNOTES", 3),
    ("WEBVTT\n\nNOTE a --> b", 3),
    ("WEBVTT\n\nNOTE\na\n{one_to_two}", 5),
  )

  expect bad_line(text, :vtt) == line
}

test "the order of two starts is judged in frames" {
  expect bad_line("{one_to_two}\n\n00:00:00,980 --> 00:00:02,000", :srt) is none
}

test "a file may reach each limit, but not pass it" {
  expect subtitles_in("1\n00:01,000 --> 11111:06:40,019", :srt)[0].end == 1_000_000_000
  expect bad_line("1\n00:01,000 --> {each("11111", "1000000", "9".repeat(30))}:06:40,020", :srt)
    == 2

  longest = "1\n{one_to_two}\n{"é".repeat(999)}\r\na"
  expect bad_line(longest, :srt) is none and bad_line("{longest}a", :srt) == 1

  fullest = "1\n{one_to_two}\n\n".repeat(10_000)
  expect bad_line(fullest, :srt) is none and bad_line("{fullest}1\n{one_to_two}", :srt) == 30_001
}

table Piece       | text: Str {
  header          | "WEBVTT\n\n"
  note            | "NOTE"
  time_line       | "00:01,000 --> 00:02.000"
  arrow           | " --> "
  line_feed       | "\n"
  carriage_return | "\r"
  space           | " "
  letter          | "é"
  mark            | "\u{feff}"
}

test "any text is either read, or refused at one of its lines" (
  pieces: List<Piece>,
  format: Format,
) {
  text = pieces.map(piece => piece.text).join("")
  if bad_line(text, format) is some(line) {
    expect 1 <= line <= text.count("\n") + 1
  } else {
    expect subtitles_in(text, format).all(each => each.span() == Span { start: 25, end: 50 })
  }
}

test "any text with lost letters is refused at the first, whatever else is wrong with it" (
  above: List<Piece>,
  below: List<Piece>,
  format: Format,
) {
  (front, back) = (above.map(piece => piece.text).join(""), below.map(piece => piece.text).join(""))
  text = front + "\u{fffd}{back}".repeat(each(1, 2))
  _ = parse(text, format, 25) catch e {
    expect e.line == front.split('\n').count() and "{e.reason}".contains("UTF-8")
    return
  }

  panic("it was read")
}
