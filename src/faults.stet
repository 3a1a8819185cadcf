// Checking subtitles against a style.
import ./cuts { Cuts }
import ./lines { LineRules }
import ./promises
import ./reading
import ./style { Style }
import ./subtitles { FrameRate, Subtitle }
import ./tags { Markup }

// An overlap or a small gap is a fault of the earlier of the two subtitles.
pub type Fault =
  | too_fast
  | too_brief
  | overlaps_next
  | gap_too_small
  | starts_just_before_cut
  | ends_just_after_cut
  | line_too_long
  | too_many_lines
  | bad_line_ending

// A style, as it applies to one film.
pub type Checker {
  pub readonly style: Style,
  pub readonly frame_rate: FrameRate,
  pub readonly cuts: Cuts,
  pub readonly lines: LineRules,
}
  claim @cuts.margin == @style.cut_margin_frames
  claim @lines.max_length == @style.max_line_length and @lines.max_lines == @style.max_lines

pub fn Checker.new(
  style: Style,
  frame_rate: FrameRate,
  cuts: [Int],
  markup: Markup = :common,
) -> Checker {
  claim result.style == style and result.frame_rate == frame_rate and result.lines.markup == markup
  claim is_permutation(result.cuts.frames, cuts)

  Checker {
    style,
    frame_rate,
    cuts: Cuts(cuts, style.cut_margin_frames),
    lines: LineRules(style, markup),
  }
}

pub fn Checker.frames_to_read(self, text: Str) -> Int {
  characters = reading.character_count(text, @lines.markup)
  reading.frames_to_read(characters, @frame_rate, @style.max_characters_per_second)
}

// Lists what's wrong with the subtitle at `index`.
pub fn Checker.faults(self, subtitles: [Subtitle], index: Size) -> List<Fault> {
  require index < subtitles.size
  claim result.is_empty() == promises.passes(subtitles, index, self)
  claim every fault: Fault {
    result.has(fault) == promises.has_fault(subtitles, index, fault, self)
  }

  subtitle = subtitles[index]
  gap = subtitles.get(index + 1).map(next => next.start - subtitle.end)
  Fault.all.filter(fault => @finds(fault, subtitle, gap))
}

// `gap` is the frames until the next subtitle, if there is one.
fn Checker.finds(self, fault: Fault, subtitle: Subtitle, gap: Int?) -> Bool {
  span = subtitle.span()
  match fault {
    :too_fast => span.end - span.start < @frames_to_read(subtitle.text)
    :too_brief => span.end - span.start < @style.min_duration_frames
    :overlaps_next => gap is some(frames) and frames < 0
    :gap_too_small => gap is some(frames) and 0 <= frames < @style.min_gap_frames
    :starts_just_before_cut => span.straddles(@cuts.just_after(span.start))
    :ends_just_after_cut => span.straddles(@cuts.just_before(span.end))
    :line_too_long => @lines.has_long_line(subtitle.text)
    :too_many_lines => @lines.has_too_many_lines(subtitle.text)
    :bad_line_ending => @lines.count_bad_endings(subtitle.text) > 0
  }
}
