// Repairing a whole file, and reporting what was changed and what's still wrong.
import json { Json }
import ./faults { Checker, Fault }
import ./passages { Passage }
import ./promises
import ./rebreak { rebreak }
import ./retime { retime }
import ./style { Style }
import ./subtitles { FrameRate, is_in_order, Subtitle }

pub type Outcome = passed | repaired | needs_a_person

// An index is a subtitle's position in the file, from 0. `fixed` is empty if the subtitle only
// moved to help a neighbor, or was improved but not cured.
pub data Repair { index: Int, before: Subtitle, after: Subtitle, fixed: List<Fault> }
pub data Problem { index: Int, faults: List<Fault> }

pub data Report {
  outcome: Outcome,
  subtitles: List<Subtitle>,  // The whole file, with the repairs made.
  repairs: List<Repair> = [],
  problems: List<Problem> = [],  // What's still wrong with it.
  passages_to_shorten: List<Passage> = [],
}

pub Report is Json

pub fn repair(submitted: [Subtitle], cuts: [Int], frame_rate: FrameRate, style: Style) -> Report {
  require is_in_order(submitted)
  claim promises.keeps_every_word(submitted, result.subtitles)
  claim promises.stays_within(style.max_shift_frames, submitted, result.subtitles)
  claim promises.adds_no_overlap(submitted, result.subtitles)
  claim is_in_order(result.subtitles)

  checker = Checker(style, frame_rate, cuts)
  if find_problems(submitted, checker).is_empty() {
    return Report { outcome: :passed, subtitles: submitted }
  }

  subtitles = propose(submitted, checker)
  problems = find_problems(subtitles, checker)
  Report {
    outcome: if problems.is_empty() { :repaired } else { :needs_a_person },
    repairs: list_repairs(submitted, subtitles, checker),
    passages_to_shorten: passages.to_shorten(subtitles, checker),
    subtitles,
    problems,
  }
}

// Line breaks don't change how long a text takes to read, so they and the times are chosen apart.
fn propose(submitted: [Subtitle], checker: Checker) -> List<Subtitle> {
  require is_in_order(submitted)

  spans = retime(submitted, checker)
  List.filled_by(submitted.size, index => Subtitle {
    start: spans[index].start,
    end: spans[index].end,
    text: rebreak(submitted[index].text, checker.lines),
  })
}

fn find_problems(subtitles: [Subtitle], checker: Checker) -> List<Problem> {
  var problems = List<Problem>()
  for index in 0..subtitles.size {
    faults = checker.faults(subtitles, index)
    if not faults.is_empty() { problems.push(Problem { index, faults }) }
  }

  problems
}

fn list_repairs(submitted: [Subtitle], repaired: [Subtitle], checker: Checker) -> List<Repair> {
  require submitted.size == repaired.size

  var repairs = List<Repair>()
  for index, before in submitted {
    after = repaired[index]
    if after == before { continue }
    remaining = checker.faults(repaired, index)
    fixed = checker.faults(submitted, index).filter(fault => not remaining.has(fault))
    repairs.push(Repair { index, before, after, fixed })
  }

  repairs
}
