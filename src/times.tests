import ./subtitles { Frame }

test "a time becomes the nearest frame, with a half going up" {
  expect frame_at(1_019, 25) == 25 and frame_at(1_020, 25) == 26
  expect frame_at(3_600_000, 23.976) == 86_314
}

test "a frame becomes the nearest millisecond, with a half going up" {
  expect time_of(86_302, 23.976) == 3_599_516
  expect time_of(1, 16) == 63 and time_of(1, 30) == 33
}

test "hours may have any length, or be left out" {
  expect parse(each("01:02:03,456", "1:02:03.456", "{"0".repeat(30)}1:02:03,456")) == 3_723_456
  expect parse(each("59:59.999", "59:59,999")) == 3_599_999
  expect parse("123:00:00.000") == 123 * 3_600_000
  expect parse("{"9".repeat(each(7, 30))}:00:00.000") fails :too_late
}

test "anything else isn't a time" {
  written = each(
    "",
    "00:60.000",
    "60:00.000",
    "0:01.000",
    "00:1.000",
    "00:01.00",
    "00:01.0000",
    "00:01:000",
    "000:01.000",
    ":00:01.000",
    "-1:00:01.000",
    "+0:01.000",
    "1:1:00:01.000",
    " 00:01.000",
    "00:01.000 ",
    "00:01.0é",
    "٠١:00:01.000",
  )

  expect parse(written) fails :malformed
}

test "a time is written with hours, and keeps its comma or full stop" {
  expect format(5_080, "00:05.000") == "00:00:05.080"
  expect format(100 * 3_600_000 + 61_001, "0:00:00,000") == "100:01:01,001"
}

test "the time that's written for a frame reads as that frame" (frame: Frame, rate: FrameRate) {
  expect frame_at(parse(format(time_of(frame, rate), each(",", "."))), rate) == frame
}
