// Repairing a whole file, and reporting what was changed and what's still wrong.
import json { Json }
import ./faults { Checker, Fault }
import ./passages { Passage }
import ./promises { differs_only_by_snaps, does_no_harm, has_fault, passes, undoes_no_repair }
import ./rebreak { rebreak }
import ./retime { retime }
import ./snap { snap }
import ./subtitles { is_in_order, Subtitle }

pub type Outcome = passed | repaired | needs_a_person

// An index is a subtitle's position in the file, from 0. `fixed` is empty if the subtitle only
// moved to help a neighbor or to meet a cut, or was improved but not cured.
pub data Repair { index: Int, before: Subtitle, after: Subtitle, fixed: List<Fault> }

// In an SRT or WebVTT file, `time` is the subtitle's start as the download writes it.
pub data Problem { index: Int, faults: List<Fault>, time: Text? = none }

pub data Report {
  outcome: Outcome,
  subtitles: List<Subtitle>,  // The whole file, with the repairs made.
  repairs: List<Repair> = [],
  problems: List<Problem> = [],  // What's still wrong with it.
  passages_to_shorten: List<Passage> = [],
}

pub Report is Json

pub fn repair(submitted: [Subtitle], checker: Checker) -> Report {
  require is_in_order(submitted)
  claim does_no_harm(
    submitted, result.subtitles, checker.style.max_shift_frames, checker.style.min_gap_frames,
    checker.lines.markup,
  )

  // A file that passes comes back unchanged.
  claim (result.outcome is :passed)
    == every i in 0..submitted.size { passes(submitted, i, checker) }
  claim if result.outcome is :passed { result.subtitles == submitted and result.repairs.is_empty() }

  // Any other has the times that were chosen for it, apart from snaps. So with `snap_frames` at 0,
  // it has just those times.
  claim if result.outcome is not :passed {
    differs_only_by_snaps(
      retime(submitted, checker),
      result.subtitles,
      checker.cuts.frames,
      checker.style.snap_frames,
    )
  }

  claim if result.outcome is not :passed {
    undoes_no_repair(
      retime(submitted, checker),
      result.subtitles.map(each => each.span()),
      checker.style.min_gap_frames,
    )
  }

  // The problems are just the subtitles that still break a rule.
  claim (result.outcome is :needs_a_person) != result.problems.is_empty()
  claim every i in 0..result.subtitles.size {
    passes(result.subtitles, i, checker) != result.problems.any(problem => problem.index == i)
  }

  claim names_their_faults(result.problems, result.subtitles, checker)
  claim lists_every_change(result.repairs, submitted, result.subtitles)
  claim passages.lists_every_overlong(result.passages_to_shorten, result.subtitles, checker)

  if find_problems(submitted, checker).is_empty() {
    return Report { outcome: :passed, subtitles: submitted }
  }

  subtitles = propose(submitted, checker)
  problems = find_problems(subtitles, checker)
  Report {
    outcome: if problems.is_empty() { :repaired } else { :needs_a_person },
    repairs: list_repairs(submitted, subtitles, checker),
    passages_to_shorten: passages.to_shorten(subtitles, checker),
    subtitles,
    problems,
  }
}

// Line breaks don't change how long a text takes to read, so they and the times are chosen apart.
fn propose(submitted: [Subtitle], checker: Checker) -> List<Subtitle> {
  require is_in_order(submitted)
  claim does_no_harm(
    submitted, result, checker.style.max_shift_frames, checker.style.min_gap_frames,
    checker.lines.markup,
  )

  claim differs_only_by_snaps(
    retime(submitted, checker),
    result,
    checker.cuts.frames,
    checker.style.snap_frames,
  )

  claim undoes_no_repair(
    retime(submitted, checker),
    result.map(each => each.span()),
    checker.style.min_gap_frames,
  )

  spans = snap(submitted, retime(submitted, checker), checker)
  List.filled_by(submitted.size, index => Subtitle {
    start: spans[index].start,
    end: spans[index].end,
    text: rebreak(submitted[index].text, checker.lines),
  })
}

fn find_problems(subtitles: [Subtitle], checker: Checker) -> List<Problem> {
  claim every problem in result {
    0 <= problem.index < subtitles.size and not passes(subtitles, problem.index, checker)
  }

  claim every i in 0..subtitles.size {
    passes(subtitles, i, checker) or result.any(problem => problem.index == i)
  }

  claim names_their_faults(result, subtitles, checker)

  var problems = List<Problem>()
  for index in 0..subtitles.size {
    faults = checker.faults(subtitles, index)
    if not faults.is_empty() { problems.push(Problem { index, faults }) }
  }

  problems
}

fn list_repairs(submitted: [Subtitle], repaired: [Subtitle], checker: Checker) -> List<Repair> {
  require submitted.size == repaired.size
  claim lists_every_change(result, submitted, repaired)

  var repairs = List<Repair>()
  for index, before in submitted {
    after = repaired[index]
    if after == before { continue }
    remaining = checker.faults(repaired, index)
    fixed = checker.faults(submitted, index).filter(fault => not remaining.has(fault))
    repairs.push(Repair { index, before, after, fixed })
  }

  repairs
}

spec fn names_their_faults(problems: [Problem], subtitles: [Subtitle], checker: Checker) -> Bool {
  every problem in problems {
    0 <= problem.index < subtitles.size and every fault: Fault {
      problem.faults.has(fault) == has_fault(subtitles, problem.index, fault, checker)
    }
  }
}

// The repairs are just the subtitles that changed, each as it was and as it is.
spec fn lists_every_change(repairs: [Repair], before: [Subtitle], after: [Subtitle]) -> Bool {
  after.size == before.size
    and (every each in repairs {
      0 <= each.index < before.size
        and each.before == before[each.index]
        and each.after == after[each.index]
        and each.after != each.before
    })
    and every i in 0..before.size {
      after[i] == before[i] or repairs.any(each => each.index == i)
    }
}
