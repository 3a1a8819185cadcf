// What a translator submits, and the review that's made of it.
import error
import json { Json }
import ./faults { Checker }
import ./promises { does_no_harm }
import ./repair { Problem, repair, Report }
import ./rewrite { overlaps_only_where_it_did, rewrite }
import ./source { Source }
import ./state { Download, Review }
import ./style { LanguageTag, Shift, Style }
import ./subtitles { Frame, FrameRate, is_in_order, max_subtitles, max_text_bytes, Subtitle }
import ./tags { Markup }

type Title = Text where 1 <= it.char_count() <= 200
type SentText = Text where it.size <= max_text_bytes
type SentSubtitles = List<SentSubtitle> where it.size <= max_subtitles

pub data SentSubtitle { start: Frame, end: Frame, text: SentText }
  where start < end, "must end after it starts"

pub data Submission is Json {
  title: Title,
  language: LanguageTag,
  frame_rate: FrameRate,
  cuts: List<Frame>,
  subtitles: SentSubtitles?,
  srt: Text?,
  vtt: Text?,
  max_shift_frames: Shift?,
}
  where Int(subtitles is not none) + Int(srt is not none) + Int(vtt is not none) == 1,
    "must have exactly one of subtitles, srt and vtt"

// Reads the SRT or WebVTT file, if one was sent.
fn Submission.read_file(self) -> Source? {
  claim if succeeds {
    match result {
      some(file) => file.frame_rate == @frame_rate
        and file.text == (if file.format is :srt { @srt } else { @vtt })
      none => @subtitles is not none
    }
  }

  claim if @subtitles is not none { succeeds and result is none }

  if @srt is some(text) { return source.parse(text, :srt, @frame_rate) }
  source.parse(try @vtt, :vtt, @frame_rate)
}

fn Submission.read_list(self) -> List<Subtitle> {
  subtitles = timed_subtitles(@subtitles else panic("a submission without a file has a list"))
  if not is_in_order(subtitles) {
    fail error.bad_request("List the subtitles in the order that they start.", code: "out_of_order")
  }

  subtitles
}

fn timed_subtitles(listed: [SentSubtitle]) -> List<Subtitle> {
  claim result.size == listed.size
  claim every i, each in listed {
    result[i].start == each.start and result[i].end == each.end and result[i].text == each.text
  }

  listed.map(each => Subtitle { start: each.start, end: each.end, text: each.text })
}

fn Submission.cut_frames(self) -> List<Int> {
  claim result.size == @cuts.size and every i, cut in @cuts { result[i] == cut }

  @cuts.map(cut => Int(cut))
}

// Whether `review` is the repair of what was sent, under its language's style and with the distance
// that was asked for. `file` is what was read from it, if it's SRT or WebVTT.
spec fn is_review_of(
  review: Review,
  submission: Submission,
  file: Source?,
  language_style: Style,
) -> Bool {
  distance = submission.max_shift_frames else language_style.max_shift_frames
  subtitles = file?.subtitles else timed_subtitles(submission.subtitles else [])
  markup: Markup = if submission.vtt is none { :common } else { :webvtt }
  distance <= language_style.max_shift_frames
    and review.style == Style { ..language_style, max_shift_frames: distance }
    and is_in_order(subtitles)
    and is_report(
      review.report,
      repair(
        subtitles,
        Checker(review.style, submission.frame_rate, submission.cut_frames(), markup),
      ),
      file,
    )
    and does_no_harm(
      subtitles, review.report.subtitles, distance, language_style.min_gap_frames, markup,
    )
}

// A file's report differs from the repair's only in that its problems have times.
spec fn is_report(report: Report, repaired: Report, file: Source?) -> Bool {
  if file is none { return report == repaired }
  report == Report { ..repaired, problems: report.problems }
    and report.problems.size == repaired.problems.size
    and every i, problem in report.problems {
      problem.index == repaired.problems[i].index and problem.faults == repaired.problems[i].faults
    }
}

// Whether the review's download is `written`, and that's the original file with the report's
// subtitles.
spec fn has_download(review: Review, original: Source, written: Source) -> Bool {
  report = review.report
  review.download == Download { format: original.format, text: written.text }
    and written.format == original.format
    and written.frame_rate == original.frame_rate
    and written.subtitles == report.subtitles
    and (if report.outcome is :passed { written.text == original.text })
    and overlaps_only_where_it_did(original.cues, written.cues)
}

spec fn has_lost_letter(file: Text?) -> Bool { file is some(text) and text.contains("\u{fffd}") }

// Fails with 400 if the file can't be checked.
pub fn Submission.review(self, language_style: Style?) -> Review {
  // A file that has lost a letter is neither taken nor given back.
  claim if succeeds {
    not has_lost_letter(@srt)
      and not has_lost_letter(@vtt)
      and not has_lost_letter(result.download?.text)
  }

  claim if succeeds {
    language_style is some(style)
      and any Submission.read_file(_) returned file { is_review_of(result, self, file, style) }
  }

  claim if succeeds {
    any Submission.read_file(_) returned file {
      match file {
        some(original) => any rewrite(_, _) returned written {
          has_download(result, original, written)
        }
        none => result.download is none
      }
    }
  }

  claim succeeds
    == (language_style is some(style)
      and (@max_shift_frames else 0) <= style.max_shift_frames
      and Submission.read_file(_) returned _
      and (if @subtitles is some(listed) {
        every i in 1..listed.size { listed[i - 1].start <= listed[i].start }
      }))

  file = @read_file() catch bad {
    fail error.bad_request("line {bad.line}: {bad.reason}", code: "bad_file")
  }

  match file {
    some(original) => review_file(original, @checker(language_style, original.format.markup))
    none => {
      subtitles = @read_list()
      checker = @checker(language_style, :common)
      Review { style: checker.style, report: repair(subtitles, checker) }
    }
  }
}

fn review_file(original: Source, checker: Checker) -> Review {
  report = repair(original.subtitles, checker)
  written = rewrite(original, report.subtitles)
  Review {
    style: checker.style,
    report: with_problem_times(report, written),
    download: Download { format: written.format, text: written.text },
  }
}

// Gives each problem its subtitle's start, as the download writes it.
fn with_problem_times(take report: Report, written: Source) -> Report {
  problems = report.problems.map(problem => {
    Problem { ..problem, time: written.at(written.cues[problem.index].start) }
  })

  Report { ..report, problems }
}

fn Submission.checker(self, language_style: Style?, markup: Markup) -> Checker {
  style = @narrowed(error.check_field("language", language_style, "has no style yet"))
  Checker(style, @frame_rate, @cut_frames(), markup)
}

// The language's style, with the translator's own allowed distance if they gave one.
fn Submission.narrowed(self, style: Style) -> Style {
  shift = @max_shift_frames else return style
  narrowed = if shift <= style.max_shift_frames {
    some(Style { ..style, max_shift_frames: shift })
  } else {
    none
  }

  error.check_field("max_shift_frames", narrowed, "is more than the language's style allows")
}
