import random
import ./faults { Checker }
import ./repair { repair }
import ./samples { broadcast, english, pick, snapping }
import ./source { Format }
import ./style { Style }
import ./subtitles { FrameRate }

fn download(text: Str, format: Format, style: Style = broadcast, rate: FrameRate = 25) -> Text {
  sent = source.parse(text, format, rate)
  rewrite(sent, repair(sent.subtitles, Checker(style, rate, [], format.markup)).subtitles).text
}

const gapless = Style { ..broadcast, min_gap_frames: 0 }

test "a file that passes comes back byte for byte" {
  text = "\u{feff}7\r\n00:00:01,019 --> 00:00:03,020 X1:40\r\n<i>Hello</i>\r\nthere.\r\n \r\n\r\n"
    + "9\r\n0:00:04.000 --> 0:00:05.000\r\nBye."
  expect download(text, :srt) == text
}

test "only a moved time and a rebroken text are rewritten" {
  text =
    "1\r\n00:00:01,010 --> 00:00:05,010\r\nWe walked all the way back to the old station.\r\n\r\n"
      + "2\r\n00:00:05,010 --> 00:00:07,010\r\nYes.\r\n"
  expect download(text, :srt) == text.replace("way ", "way\r\n").replace("05,010 -->", "05,080 -->")
}

test "WebVTT keeps its notes, names and settings, and a moved time gets hours" {
  front = "WEBVTT - Reel 1\n\nNOTE Check the names\n\nintro\n00:01.000 --> 00:05.000 line:0\n"
  expect download(
    "{front}<v Ann>Are you\ncoming tonight?\n<v Bob>No.\n\n00:05.000 --> 00:07.000\nWhy?\n",
    :vtt,
  ) == "{front}<v Ann>Are you coming tonight?\n<v Bob>No.\n\n00:00:05.080 --> 00:07.000\nWhy?\n"
}

test "a moved time is the millisecond nearest its frame" {
  line = "Much too fast to be read in the time\n"
  expect download("1\n01:00:00,000 --> 01:00:00,500\n{line}", :srt, rate: 23.976)
    == "1\n00:59:59,516 --> 01:00:01,018\n{line}"
}

test "a moved start isn't before an unmoved end on its frame" {
  text = "1\n00:00:01,000 --> 00:00:02,015\nHi.\n\n2\n00:00:01,900 --> 00:00:04,000\nYes.\n"
  expect download(text, :srt, gapless) == text.replace("01,900", "02,015")
}

test "a moved end isn't after an unmoved start on its frame, even one beyond its neighbor" {
  text = "00:01,000 --> 00:01,900\n\n00:01,100 --> 00:01,500\n\n"
    + "00:01,990 --> 00:03,000\n\n00:01,985 --> 00:03,000"
  sent = source.parse(text, :srt, 25)
  var repaired = copy sent.subtitles
  repaired[0].end = 50
  expect rewrite(sent, repaired).text == text.replace("00:01,900", "00:00:01,985")
}

test "a text of nothing but spaces leaves an empty line" {
  expect download("WEBVTT\n\n00:01.000 --> 00:02.000\n \n \n \n\nNOTE", :vtt)
    == "WEBVTT\n\n00:01.000 --> 00:02.000\n\n\nNOTE"
}

test "the times inside a WebVTT subtitle stay, even if it moves past them" {
  text = "WEBVTT\n\n00:01.000 --> 00:04.400\nHi.\n\n"
    + "00:04.000 --> 00:08.000\nWe <00:04.200>walked <00:07.900>home.\n"
  sent = source.parse(text, :vtt, 25)
  report = repair(sent.subtitles, Checker(snapping, 25, [195], :webvtt))
  expect report.outcome is :repaired
  expect rewrite(sent, report.subtitles).text
    == text.replace("00:04.000 --> 00:08.000", "00:00:04.480 --> 00:00:07.800")
}

test "an overlap of less than a frame passes, and stays" {
  text = "1\n00:00:01,000 --> 00:00:02,019\nHi.\n\n2\n00:00:01,980 --> 00:00:04,000\nYes.\n"
  sent = source.parse(text, :srt, 25)
  report = repair(sent.subtitles, Checker(Style { ..snapping, min_gap_frames: 0 }, 25, []))
  expect report.outcome is :passed and rewrite(sent, report.subtitles).text == text
}

// Drawn files are built from parts, so the model knows what each download should be without having
// to read one.
data DrawnTime { time: Int, mark: Text, written: Text }

data DrawnCue {
  above: Text,  // all that's between the subtitle before and this one's time line
  start: DrawnTime,
  end: DrawnTime,
  settings: Text,
  line_ending: Text,
  lines: List<Text>,
  written: Text,  // the lines, with endings of their own
}

// Drawn times are all within the first hour.
fn clock(time: Int, mark: Str) -> Text {
  "{(time / 60_000).zero_pad(2)}:{(time / 1_000 % 60).zero_pad(2)}{mark}{(time % 1_000).zero_pad(3)}"
}

fn draw_time(edit rng: random.Rng, time: Int) -> DrawnTime {
  mark = pick(edit rng, [",", "."])
  DrawnTime { time, mark, written: pick(edit rng, ["", "0:", "00:", "000:"]) + clock(time, mark) }
}

fn draw_line(edit rng: random.Rng, format: Format) -> Text {
  if format is :vtt and rng.below(6) == 0 { return " \t" }
  words = [
    "the", "été", "yesterday", "--", ">", "<", "<v A b>so", "&nbsp;", "12", "NOTE", "\r", "a\r",
  ]
  List.filled_by(1 + rng.below(4), _ => pick(edit rng, words)).join(" ")
    + pick(edit rng, ["", ".", " "])
}

// The subtitles are crowded, so that times often meet on a frame.
fn draw_cues(edit rng: random.Rng, format: Format, rate: FrameRate) -> List<DrawnCue> {
  frame = 1_000_000.ceil_div(rate.units)
  var cues = List<DrawnCue>(), start = 0
  for index in 0..rng.below(8) {
    start += rng.below(8 * frame)
    var above: Text = if index == 0 and format is :srt {
      ""
    } else {
      pick(edit rng, ["\n\n", "\r\n\r\n \n"])
    }

    if format is :vtt { above.add(pick(edit rng, ["", "NOTE 00:01.000\nthe\n \n"])) }
    above.add(pick(edit rng, ["", "7\n", "NOTE é\r\n"]))
    lines = List
      .filled_by(rng.below(4), _ => draw_line(edit rng, format))
      .filter(line => not line.ends_with("\r"))
    cues.push(DrawnCue {
      above,
      start: draw_time(edit rng, start),
      end: draw_time(edit rng, start + frame + rng.below(8 * frame)),
      settings: pick(edit rng, ["", " ", "\tline:0, 00:01.000"]),
      line_ending: if lines.is_empty() { "" } else { pick(edit rng, ["\n", "\r\n"]) },
      written: lines.join(pick(edit rng, ["\n", "\r\n"])),
      lines,
    })
  }

  cues
}

fn DrawnCue.block(self) -> Text {
  "{@above}{@start.written} --> {@end.written}{@settings}{@line_ending}{@written}"
}

// A slow model, which searches for the nearest. The later of two wins a tie.
fn nearest(distance: fn(Int) -> Int) -> Int {
  var found = 0
  while distance(found + 1).abs() <= distance(found).abs() { found += 1 }
  found
}

fn DrawnTime.frame(self, rate: FrameRate) -> Int {
  nearest(frame => frame * 1_000_000 - @time * rate.units)
}

fn DrawnTime.moved_to(self, time: Int) -> DrawnTime {
  DrawnTime { time, mark: @mark, written: "00:{clock(time, @mark)}" }
}

fn model_download(cues: [DrawnCue], repaired: [Subtitle], rate: FrameRate) -> List<DrawnCue> {
  var expected = copy cues
  for index, after in repaired {
    var start = nearest(time => time * rate.units - after.start * 1_000_000)
    var end = nearest(time => time * rate.units - after.end * 1_000_000)
    for other, cue in cues {
      if cue.end.frame(rate) == repaired[other].end == after.start {
        start = max(start, cue.end.time)
      }

      if cue.start.frame(rate) == repaired[other].start == after.end {
        end = min(end, cue.start.time)
      }
    }

    edit cue = expected[index]
    if cue.start.frame(rate) != after.start { cue.start = cue.start.moved_to(start) }
    if cue.end.frame(rate) != after.end { cue.end = cue.end.moved_to(end) }
    if cue.lines.join("\n") != after.text { cue.written = after.text.lines().join(cue.line_ending) }
  }

  expected
}

fn DrawnCue.overlaps(self, other: DrawnCue) -> Bool {
  @start.time < other.end.time and other.start.time < @end.time
}

const rates: List<FrameRate> = [1, 16, 23.976, 25, 29.97, 999.999, 1_000]

test "a download has just the repairs, reads as the report, and adds no overlap" (
  seed: u64,
  format: Format,
) {
  var rng = random.new(seed)
  rate = pick(edit rng, rates)
  front = pick(edit rng, ["", "\u{feff}"]) + if format is :vtt { "WEBVTT" } else { "" }
  back = pick(edit rng, ["", "\n", "\r\n\r\n "])
  cues = draw_cues(edit rng, format, rate)
  sent = source.parse(front + cues.map(cue => cue.block()).join("") + back, format, rate)
  expect sent.subtitles == cues.map(cue => Subtitle {
    start: cue.start.frame(rate),
    end: cue.end.frame(rate),
    text: cue.lines.join("\n"),
  })

  style = Style { ..english, min_gap_frames: each(0, 2), snap_frames: 3 }
  cuts = List.filled_by(each(0, 8), _ => rng.below(48))
  repaired = repair(sent.subtitles, Checker(style, rate, cuts, format.markup)).subtitles
  expected = model_download(cues, repaired, rate)
  text = rewrite(sent, repaired).text
  expect text == front + expected.map(cue => cue.block()).join("") + back
  expect source.parse(text, format, rate).subtitles == repaired
  for j, later in expected {
    for i in 0..j {
      expect cues[i].overlaps(cues[j]) or not expected[i].overlaps(later)
    }
  }
}
