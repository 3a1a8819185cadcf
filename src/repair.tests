import ./samples { english, shown }

fn report_on(subtitles: [Subtitle], cuts: [Int] = []) -> Report {
  repair(subtitles, Checker(english, 24, cuts))
}

test "a file that passes comes back unchanged" {
  subtitles = [shown(0, 60, " Odd  spacing\r\nis kept\n"), shown(62, 80, "")]
  expect report_on(subtitles, [30, 62]) == Report { outcome: :passed, subtitles }
  expect report_on([]) == Report { outcome: :passed, subtitles: [] }
}

test "each repair says what it fixed, and the repaired file passes" {
  submitted = [
    shown(0, 52, "We walked to the\nold station"),
    shown(54, 90, "Why?"),
    shown(200, 230, "Oh."),
  ]
  report = report_on(submitted)
  expect report.outcome is :repaired and report.problems == []
  expect report.subtitles == [
    shown(0, 56, "We walked\nto the old station"),
    shown(58, 90, "Why?"),
    shown(200, 230, "Oh."),
  ]
  expect report.repairs == [
    Repair {
      index: 0,
      before: submitted[0],
      after: report.subtitles[0],
      fixed: [:too_fast, :bad_line_ending],
    },
    Repair { index: 1, before: submitted[1], after: report.subtitles[1], fixed: [] },
  ]

  expect report_on(report.subtitles).outcome is :passed
}

test "what can't be repaired is reported, and the rest is still repaired" {
  report = report_on([shown(0, 50, "Hi"), shown(10, 60, "Ho"), shown(100, 150, "Hm")], [101])
  expect report.outcome is :needs_a_person
  expect report.problems == [Problem { index: 0, faults: [:overlaps_next] }]
  expect report.repairs.map(each => each.after) == [shown(101, 150, "Hm")]
}

test "a person is asked to cut only what more time can't save" {
  report = report_on([shown(100, 118, "Ten a side"), shown(200, 208, "Ten a side")])
  [passage] = report.passages_to_shorten else panic("expected one passage")
  expect (passage.start, passage.end) == (195, 213)
  expect passage.subtitles.map(each => (each.index, each.excess_characters)) == [(1, 1)]
}

// Files in Arabic and Hebrew often have a pair of these around every line.
fn right_to_left(line: Str) -> Text { "\u{202b}{line}\u{202c}" }

test "marks of direction take no room on a line, and no time to read" {
  expect report_on([shown(0, 40, right_to_left("Twenty letters long."))]).outcome is :passed
}

test "a mark of direction doesn't hide a speaker's dash" {
  dialogue = right_to_left("- Are you coming with us?") + "\n" + right_to_left("- No.")
  expect report_on([shown(0, 100, dialogue)]).subtitles[0].text == dialogue
}
