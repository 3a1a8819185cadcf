// Reading an SRT or WebVTT file, and noting where its times and texts are.
import ./subtitles {
  FrameRate, is_in_order, last_frame, max_subtitles, max_text_bytes, Span, Subtitle,
}
import ./tags { Markup }
import ./times { frame_at, is_on_frame }

pub table Format | markup: Markup | media_type: Str {
  srt            | :common        | "application/x-subrip"
  vtt            | :webvtt        | "text/vtt"
}

// The bytes of a file from `from` up to, but not including, `to`.
pub data Place { from: Int, to: Int }

// A subtitle as it's written. Its text's place leaves out the ending of the last line.
pub data Cue { milliseconds: Span, start: Place, end: Place, text: Place, ends_lines_in_crlf: Bool }

// A program that takes another encoding for UTF-8 puts this in place of what it can't read.
const lost_letter = "\u{fffd}"

pub type Source {
  pub readonly format: Format,
  pub readonly text: Text,
  pub readonly frame_rate: FrameRate,
  pub readonly subtitles: List<Subtitle>,
  pub readonly cues: List<Cue>,
}
  claim not @text.contains(lost_letter)
  claim is_in_order(@subtitles)
  claim @cues.size == @subtitles.size and every i, cue in @cues {
    is_on_frame(cue.milliseconds.start, @subtitles[i].start, @frame_rate)
      and is_on_frame(cue.milliseconds.end, @subtitles[i].end, @frame_rate)
  }

pub fn Source.at(self, place: Place) -> Str { @text[place.from..place.to] }

// Lines are counted from 1.
pub data BadFile { line: Int, reason: Literal }

pub fn parse(text: Str, format: Format, frame_rate: FrameRate) -> Source {
  claim if succeeds {
    result.text == text and result.format == format and result.frame_rate == frame_rate
  }

  check_no_lost_letter(text)
  blocks = split_blocks(text, format)
  body = if format is :vtt { after_header(blocks, text) } else { blocks[..] }
  var subtitles = List<Subtitle>(), cues = List<Cue>()
  for block in body {
    if format is :vtt and block.is_metadata(text) { continue }
    (subtitle, cue) = block.read_subtitle(text, frame_rate, subtitles)
    subtitles.push(subtitle)
    cues.push(cue)
  }

  Source { format, text, frame_rate, subtitles, cues }
}

fn check_no_lost_letter(text: Str) {
  claim if succeeds { not text.contains(lost_letter) }

  at = text.bytes.find_bytes(lost_letter) else return
  line = text[..at].count("\n") + 1
  fail BadFile { line, reason: "a character was lost here, so save the file as UTF-8" }
}

// Checks WebVTT's first block, which is never a subtitle, and returns the others.
fn after_header(blocks: [Block], text: Str) -> [Block] {
  if blocks.first()?.first.word(text) != "WEBVTT" {
    fail BadFile { line: blocks.first()?.first.number else 1, reason: "must begin with WEBVTT" }
  }

  check_no_arrow(blocks[0].time_line else blocks[0].stray_arrow)
  blocks[1..]
}

// A bad block is refused at its time line, or else at a stray arrow, or else at its first line.
// `above` are the subtitles that come before it.
fn Block.read_subtitle(
  self,
  text: Str,
  frame_rate: FrameRate,
  above: [Subtitle],
) -> (Subtitle, Cue) {
  claim if succeeds {
    (subtitle, cue) = result
    is_on_frame(cue.milliseconds.start, subtitle.start, frame_rate)
      and is_on_frame(cue.milliseconds.end, subtitle.end, frame_rate)
      and if above.last() is some(previous) { previous.start <= subtitle.start }
  }

  time_line = @time_line else {
    check_no_arrow(@stray_arrow)
    fail @first.bad("this block has no time line")
  }

  cue = read_cue(text, time_line, @to)
  start = frame_at(cue.milliseconds.start, frame_rate)
  end = frame_at(cue.milliseconds.end, frame_rate)
  check_frames(time_line, Span { start, end }, above)
  check_no_arrow(@stray_arrow)

  subtitle = Subtitle { start, end, text: text[cue.text.from..cue.text.to].replace("\r\n", "\n") }
  if subtitle.text.size > max_text_bytes { fail @first.bad("this subtitle's text is too long") }
  if above.size == max_subtitles { fail @first.bad("there are too many subtitles") }
  (subtitle, cue)
}

fn check_frames(time_line: Line, span: Span, above: [Subtitle]) {
  claim if succeeds and above.last() is some(previous) { previous.start <= span.start }

  if max(span.start, span.end) > last_frame { fail time_line.bad(too_late) }
  if span.end <= span.start { fail time_line.bad("this subtitle lasts no frames") }
  if above.last() is some(previous) and span.start < previous.start {
    fail time_line.bad("this subtitle starts before the one above")
  }
}

fn check_no_arrow(arrow: Line?) {
  if arrow is some(line) { fail line.bad("--> may only be in a time line") }
}

const too_late: Literal = "a time is beyond the last frame"
const not_a_time_line: Literal = "a time line must be like 00:01:02,345 --> 00:01:04,567"

// `block_end` is where the subtitle's last line ends.
fn read_cue(text: Str, time_line: Line, block_end: Int) -> Cue {
  (from, to) = (time_line.from, time_line.to)
  (start, some(rest)) = text[from..to].cut_text(" --> ") else fail time_line.bad(not_a_time_line)
  end = rest[..rest.find_in(blanks) else rest.size]
  milliseconds = Span { start: times.parse(start), end: times.parse(end) } catch e {
    fail time_line.bad(if e is :too_late { too_late } else { not_a_time_line })
  }

  ends_lines_in_crlf = text.bytes[to..].starts_with("\r\n")
  Cue {
    milliseconds,
    start: Place { from, to: from + start.size },
    end: Place { from: to - rest.size, to: to - rest.size + end.size },
    text: Place { from: min(to + 1 + Int(ends_lines_in_crlf), block_end), to: block_end },
    ends_lines_in_crlf,
  }
}

// A line's bytes leave out its ending.
data Line { number: Int, from: Int, to: Int }

fn Line.word(self, text: Str) -> Str { text[@from..@to].words().first() else "" }

fn Line.bad(self, reason: Literal) -> BadFile { BadFile { line: @number, reason } }

// The time line is whichever of the first two lines has an arrow first. It may not be a good one.
data Block { first: Line, to: Int, time_line: Line? = none, stray_arrow: Line? = none }

// Whether this is one of the blocks without times that WebVTT allows.
fn Block.is_metadata(self, text: Str) -> Bool {
  @time_line is none and @stray_arrow is none and @first.word(text) is "NOTE" | "STYLE" | "REGION"
}

const blanks = ascii_set(" \t")

fn split_blocks(text: Str, format: Format) -> List<Block> {
  var blocks = List<Block>(), is_in_block = false, is_in_subtitle = false
  var from = text.size - text.trim_prefix("\u{feff}").size, number = 0
  for piece in text[from..].split('\n') {
    content = if from + piece.size < text.size { piece.trim_suffix("\r") } else { piece }
    number += 1
    line = Line { number, from, to: from + content.size }
    from += piece.size + 1

    keeps_spaces = format is :vtt and is_in_subtitle
    if content.is_empty() or (content.skip(0, blanks) == content.size and not keeps_spaces) {
      is_in_block = false
      is_in_subtitle = false
      continue
    }

    if not is_in_block { blocks.push(Block { first: line, to: line.to }) }
    is_in_block = true
    edit block = blocks[blocks.size - 1]
    block.to = line.to
    if not content.contains("-->") { continue }
    if not is_in_subtitle and number <= block.first.number + 1 {
      block.time_line = line
      is_in_subtitle = true
    } else if block.stray_arrow is none {
      block.stray_arrow = line
    }
  }

  blocks
}
