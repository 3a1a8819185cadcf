// Writing a repair into the file that was sent.
import ./source { Place, Source }
import ./subtitles { Span, Subtitle }
import ./times

// Returns the file with these subtitles in place of its own, as it reads if it's sent again.
pub fn rewrite(sent: Source, repaired: [Subtitle]) -> Source {
  require repaired.size == sent.subtitles.size

  milliseconds = new_times(sent, repaired)
  text = with_edits(sent.text, list_edits(sent, repaired, milliseconds))

  // This finds nothing if the edits are right. It keeps a mistake there from reaching a translator.
  written = source.parse(text, sent.format, sent.frame_rate) catch _ {
    panic("a repaired file can be read")
  }

  if written.subtitles != repaired or written.cues.map(cue => cue.milliseconds) != milliseconds {
    panic("a repaired file reads as it was meant to")
  }

  written
}

// An unmoved time keeps its milliseconds, which may be on either side of its frame. So a time that
// moves to that frame gives way to it, or the two subtitles could overlap.
fn new_times(sent: Source, repaired: [Subtitle]) -> List<Span> {
  require repaired.size == sent.subtitles.size

  var first_starts = Map<Int, Int>(), last_ends = Map<Int, Int>()  // unmoved ones, by frame
  for index, after in repaired {
    (before, was) = (sent.subtitles[index], sent.cues[index].milliseconds)
    if after.start == before.start {
      first_starts[after.start] = min(first_starts.get(after.start) else was.start, was.start)
    }

    if after.end == before.end {
      last_ends[after.end] = max(last_ends.get(after.end) else was.end, was.end)
    }
  }

  List.filled_by(repaired.size, index => {
    (before, after, was) = (sent.subtitles[index], repaired[index], sent.cues[index].milliseconds)
    start = times.time_of(after.start, sent.frame_rate)
    end = times.time_of(after.end, sent.frame_rate)
    Span {
      start: if after.start == before.start {
        was.start
      } else {
        max(last_ends.get(after.start) else start, start)
      },
      end: if after.end == before.end {
        was.end
      } else {
        min(first_starts.get(after.end) else end, end)
      },
    }
  })
}

data Edit { place: Place, text: Text }

// The edits are in the order of their places.
fn list_edits(sent: Source, repaired: [Subtitle], milliseconds: [Span]) -> List<Edit> {
  var edits = List<Edit>()
  for index, cue in sent.cues {
    (before, after, span) = (sent.subtitles[index], repaired[index], milliseconds[index])
    if after.start != before.start {
      edits.push(Edit { place: cue.start, text: times.format(span.start, sent.at(cue.start)) })
    }

    if after.end != before.end {
      edits.push(Edit { place: cue.end, text: times.format(span.end, sent.at(cue.end)) })
    }

    if after.text != before.text {
      line_ending = if cue.ends_lines_in_crlf { "\r\n" } else { "\n" }
      edits.push(Edit { place: cue.text, text: after.text.replace("\n", line_ending) })
    }
  }

  edits
}

fn with_edits(text: Str, edits: [Edit]) -> Text {
  var output = "", copied = 0
  for each in edits {
    output.add(text[copied..each.place.from])
    output.add(each.text)
    copied = each.place.to
  }

  output + text[copied..]
}
