// What a translator submits, and the review that's made of it.
import error
import json { Json }
import ./faults { Checker }
import ./promises { does_no_harm }
import ./repair { repair }
import ./state { Review }
import ./style { LanguageTag, Shift, Style }
import ./subtitles { Frame, FrameRate, is_in_order, max_subtitles, max_text_bytes, Subtitle }

type Title = Text where 1 <= it.char_count() <= 200
type SentText = Text where it.size <= max_text_bytes
type SentSubtitles = List<SentSubtitle> where it.size <= max_subtitles

pub data SentSubtitle { start: Frame, end: Frame, text: SentText }
  where start < end, "must end after it starts"

pub data Submission is Json {
  title: Title,
  language: LanguageTag,
  frame_rate: FrameRate,
  cuts: List<Frame>,
  subtitles: SentSubtitles,
  max_shift_frames: Shift?,
}

fn Submission.timed_subtitles(self) -> List<Subtitle> {
  claim result.size == @subtitles.size
  claim every i, sent in @subtitles {
    result[i].start == sent.start and result[i].end == sent.end and result[i].text == sent.text
  }

  @subtitles.map(each => Subtitle { start: each.start, end: each.end, text: each.text })
}

fn Submission.cut_frames(self) -> List<Int> {
  claim result.size == @cuts.size and every i, cut in @cuts { result[i] == cut }

  @cuts.map(cut => Int(cut))
}

// Whether `review` is the repair of what was sent, under its language's style and with the distance
// that was asked for.
spec fn is_review_of(review: Review, sent: Submission, language_style: Style) -> Bool {
  (subtitles, distance) =
    (sent.timed_subtitles(), sent.max_shift_frames else language_style.max_shift_frames)
  distance <= language_style.max_shift_frames
    and review.style == Style { ..language_style, max_shift_frames: distance }
    and is_in_order(subtitles)
    and review.report
      == repair(subtitles, Checker(review.style, sent.frame_rate, sent.cut_frames()))
    and does_no_harm(
      subtitles, review.report.subtitles, distance, language_style.min_gap_frames, :common,
    )
}

// Fails with 400 if the file can't be checked.
pub fn Submission.review(self, language_style: Style?) -> Review {
  claim if succeeds {
    language_style is some(style) and is_review_of(result, self, style)
  }

  claim succeeds
    == (language_style is some(style)
      and (@max_shift_frames else 0) <= style.max_shift_frames
      and every i in 1..@subtitles.size { @subtitles[i - 1].start <= @subtitles[i].start })

  subtitles = @timed_subtitles()
  if not is_in_order(subtitles) {
    fail error.bad_request("List the subtitles in the order that they start.", code: "out_of_order")
  }

  style = @narrowed(error.check_field("language", language_style, "has no style yet"))
  Review { style, report: repair(subtitles, Checker(style, @frame_rate, @cut_frames())) }
}

// The language's style, with the translator's own allowed distance if they gave one.
fn Submission.narrowed(self, style: Style) -> Style {
  shift = @max_shift_frames else return style
  narrowed = if shift <= style.max_shift_frames {
    some(Style { ..style, max_shift_frames: shift })
  } else {
    none
  }

  error.check_field("max_shift_frames", narrowed, "is more than the language's style allows")
}
