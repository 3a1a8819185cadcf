import ./samples { english, shown }

// English allows a shift of 5 frames, and needs a gap of 2, a margin of 6 around a cut, and 2
// frames for each character.
fn retimed(subtitles: [Subtitle], cuts: [Int] = []) -> List<(Int, Int)> {
  retime(subtitles, Checker(english, 24, cuts)).map(span => (span.start, span.end))
}

const needs_20 = "Ten a side"

test "a subtitle that's too fast stays up longer, and only then starts earlier" {
  expect retimed([shown(100, 117, needs_20)]) == [(100, 120)]
  expect retimed([shown(100, 112, needs_20)]) == [(97, 117)]
}

test "one that can't be given enough time gets all that there is, from frame 0 on" {
  expect retimed([shown(2, 6, needs_20)]) == [(0, 11)]
}

test "a run of neighbors moves along to make room" {
  subtitles = [
    shown(0, 17, needs_20),
    shown(19, 39, needs_20),
    shown(41, 61, needs_20),
    shown(90, 110, needs_20),
  ]
  expect retimed(subtitles) == [(0, 20), (22, 42), (44, 64), (90, 110)]
}

test "a gap is opened, and an overlap removed" {
  expect retimed([shown(0, 20, needs_20), shown(each(18, 21), 60, "Hi")]) == [(0, 20), (22, 60)]
}

test "a subtitle moves onto a cut or away from it, whichever is nearer" {
  subtitles = [shown(100, 140, "Hi")]
  expect retimed(subtitles, [102, 139]) == [(102, 139)]
  expect retimed(subtitles, [105, 135]) == [(99, 141)]
}

test "a subtitle isn't stretched just over a cut to make it readable" {
  expect retimed([shown(100, 118, needs_20)], [100, 118]) == [(100, 118)]
}

test "two speakers who share the screen are left alone" {
  expect retimed([shown(10, 60, "Hi"), shown(10, 60, "Ho")]) == [(10, 60), (10, 60)]
}

test "a subtitle doesn't grow into a long one that isn't its neighbor" {
  subtitles = [shown(0, 100, "A sign"), shown(10, 30, "Hi"), shown(102, 110, needs_20)]
  expect retimed(subtitles) == [(0, 100), (10, 30), (100, 115)]
}
