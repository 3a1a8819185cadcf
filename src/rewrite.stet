// Writing a repair into the file that was sent.
import ./promises { adds_no_overlap }
import ./source { Cue, Place, Source }
import ./subtitles { Span, Subtitle }
import ./times

spec fn share_a_millisecond(a: Span, b: Span) -> Bool { a.start < b.end and b.start < a.end }

pub spec fn overlaps_only_where_it_did(before: [Cue], after: [Cue]) -> Bool {
  after.size == before.size and every j in 0..after.size {
    every i in 0..j {
      if share_a_millisecond(after[i].milliseconds, after[j].milliseconds) {
        share_a_millisecond(before[i].milliseconds, before[j].milliseconds)
      }
    }
  }
}

// Returns the file with these subtitles in place of its own, as it reads if it's sent again.
pub fn rewrite(sent: Source, repaired: [Subtitle]) -> Source {
  require repaired.size == sent.subtitles.size
  claim result.subtitles == repaired
    and result.format == sent.format
    and result.frame_rate == sent.frame_rate
  claim any source.parse(_, _, _) returned again { again == result }
  claim if repaired == sent.subtitles { result.text == sent.text }
  claim if adds_no_overlap(sent.subtitles, repaired) {
    overlaps_only_where_it_did(sent.cues, result.cues)
  }

  milliseconds = new_times(sent, repaired)
  text = with_edits(sent.text, list_edits(sent, repaired, milliseconds))

  // This finds nothing if the edits are right. It keeps a mistake there from reaching a translator.
  written = source.parse(text, sent.format, sent.frame_rate) catch _ {
    panic("a repaired file can be read")
  }

  if written.subtitles != repaired or written.cues.map(cue => cue.milliseconds) != milliseconds {
    panic("a repaired file reads as it was meant to")
  }

  written
}

// An unmoved time keeps its milliseconds, which may be on either side of its frame. So a time that
// moves to that frame gives way to it, or the two subtitles could overlap.
fn new_times(sent: Source, repaired: [Subtitle]) -> List<Span> {
  require repaired.size == sent.subtitles.size
  claim result.size == repaired.size

  // If one ends on the frame where another starts, they overlap only as they did.
  claim every i, ending in repaired {
    every j, starting in repaired {
      if ending.end == starting.start and result[j].start < result[i].end {
        ending.end == sent.subtitles[i].end
          and starting.start == sent.subtitles[j].start
          and sent.cues[j].milliseconds.start < sent.cues[i].milliseconds.end
      }
    }
  }

  var first_starts = Map<Int, Int>(), last_ends = Map<Int, Int>()  // unmoved ones, by frame
  for index, after in repaired {
    invariant every i in 0..index {
      if repaired[i].start == sent.subtitles[i].start {
        first_starts.get(repaired[i].start) is some(first)
          and first <= sent.cues[i].milliseconds.start
      }
    }

    invariant every i in 0..index {
      if repaired[i].end == sent.subtitles[i].end {
        last_ends.get(repaired[i].end) is some(last) and last >= sent.cues[i].milliseconds.end
      }
    }

    (before, was) = (sent.subtitles[index], sent.cues[index].milliseconds)
    if after.start == before.start {
      first_starts[after.start] = min(first_starts.get(after.start) else was.start, was.start)
    }

    if after.end == before.end {
      last_ends[after.end] = max(last_ends.get(after.end) else was.end, was.end)
    }
  }

  List.filled_by(repaired.size, index => {
    (before, after, was) = (sent.subtitles[index], repaired[index], sent.cues[index].milliseconds)
    start = times.time_of(after.start, sent.frame_rate)
    end = times.time_of(after.end, sent.frame_rate)
    Span {
      start: if after.start == before.start {
        was.start
      } else {
        max(last_ends.get(after.start) else start, start)
      },
      end: if after.end == before.end {
        was.end
      } else {
        min(first_starts.get(after.end) else end, end)
      },
    }
  })
}

data Edit { place: Place, text: Text }

// The edits are in the order of their places.
fn list_edits(sent: Source, repaired: [Subtitle], milliseconds: [Span]) -> List<Edit> {
  claim if repaired == sent.subtitles { result.is_empty() }

  var edits = List<Edit>()
  for index, cue in sent.cues {
    (before, after, span) = (sent.subtitles[index], repaired[index], milliseconds[index])
    if after.start != before.start {
      edits.push(Edit { place: cue.start, text: times.format(span.start, sent.at(cue.start)) })
    }

    if after.end != before.end {
      edits.push(Edit { place: cue.end, text: times.format(span.end, sent.at(cue.end)) })
    }

    if after.text != before.text {
      line_ending = if cue.ends_lines_in_crlf { "\r\n" } else { "\n" }
      edits.push(Edit { place: cue.text, text: after.text.replace("\n", line_ending) })
    }
  }

  edits
}

fn with_edits(text: Str, edits: [Edit]) -> Text {
  var output = "", copied = 0
  for each in edits {
    output.add(text[copied..each.place.from])
    output.add(each.text)
    copied = each.place.to
  }

  output + text[copied..]
}
