// What a repair promises, in the spec's terms. Only claims use these. Keep them apart from the code
// that they judge, so that one slip can't change both.
import ./faults { Checker, Fault }
import ./reading { character_count, is_readable }
import ./subtitles { Span, Subtitle }
import ./tags { Markup }
import ./visible

// Each subtitle has the same words, byte for byte and in the same order.
spec fn keeps_every_word(before: [Subtitle], after: [Subtitle]) -> Bool {
  after.size == before.size
    and every i, subtitle in after { subtitle.text.word_list() == before[i].text.word_list() }
}

// A tag holds its word together, spaces and all. So breaking a line inside a tag, or making one out
// of what was text, would change these words.
spec fn keeps_every_tag(before: [Subtitle], after: [Subtitle], markup: Markup) -> Bool {
  after.size == before.size and every i, subtitle in after {
    tags.words(subtitle.text, markup) == tags.words(before[i].text, markup)
  }
}

pub spec fn is_within_distance(before: Subtitle, start: Int, end: Int, distance: Int) -> Bool {
  before.start - distance <= start <= before.start + distance
    and before.end - distance <= end <= before.end + distance
}

spec fn stays_within(distance: Int, before: [Subtitle], after: [Subtitle]) -> Bool {
  after.size == before.size and every i, moved in after {
    is_within_distance(before[i], moved.start, moved.end, distance)
  }
}

spec fn share_a_frame(a: Subtitle, b: Subtitle) -> Bool { a.start < b.end and b.start < a.end }

// This is about any two subtitles, and not just neighbors.
pub spec fn adds_no_overlap(before: [Subtitle], after: [Subtitle]) -> Bool {
  after.size == before.size and every j in 0..after.size {
    every i in 0..j {
      if share_a_frame(after[i], after[j]) { share_a_frame(before[i], before[j]) }
    }
  }
}

spec fn frames_shared(a: Span, b: Span) -> Int { max(min(a.end, b.end) - max(a.start, b.start), 0) }

spec fn widens_no_overlap(before: [Subtitle], after: [Subtitle]) -> Bool {
  after.size == before.size and every j in 0..after.size {
    every i in 0..j {
      frames_shared(after[i].span(), after[j].span())
        <= frames_shared(before[i].span(), before[j].span())
    }
  }
}

// This too is about any two subtitles. A gap that was already too small may only grow.
spec fn keeps_every_gap(before: [Subtitle], after: [Subtitle], min_gap: Int) -> Bool {
  after.size == before.size and every j in 0..after.size {
    every i in 0..j {
      (old_gap, gap) = (before[j].start - before[i].end, after[j].start - after[i].end)
      if 0 <= old_gap and gap < old_gap { gap >= min_gap }
    }
  }
}

pub spec fn does_no_harm(
  before: [Subtitle],
  after: [Subtitle],
  distance: Int,
  min_gap: Int,
  markup: Markup,
) -> Bool {
  keeps_every_word(before, after)
    and keeps_every_tag(before, after, markup)
    and stays_within(distance, before, after)
    and adds_no_overlap(before, after)
    and widens_no_overlap(before, after)
    and keeps_every_gap(before, after, min_gap)
    and every i in 1..after.size { after[i - 1].start <= after[i].start }
}

// Whether each time is the chosen one, or has gone outward by at most `reach` frames to a cut. It
// mustn't have passed another cut, or have been on one.
pub spec fn is_snap_of(chosen: Span, start: Int, end: Int, cuts: [Int], reach: Int) -> Bool {
  chosen.start - reach <= start <= chosen.start
    and chosen.end <= end <= chosen.end + reach
    and (start == chosen.start or cuts.has(start))
    and (end == chosen.end or cuts.has(end))
    and not cuts.any(cut => start < cut <= chosen.start or chosen.end <= cut < end)
}

pub spec fn differs_only_by_snaps(
  chosen: [Span],
  after: [Subtitle],
  cuts: [Int],
  reach: Int,
) -> Bool {
  after.size == chosen.size
    and every i, moved in after { is_snap_of(chosen[i], moved.start, moved.end, cuts, reach) }
}

// Whether any two subtitles, neighbors or not, share no more frames than at their chosen times, and
// have a narrower gap only if it's still the least gap.
pub spec fn undoes_no_repair(chosen: [Span], after: [Span], min_gap: Int) -> Bool {
  after.size == chosen.size and every j in 0..after.size {
    every i in 0..j {
      (old_gap, gap) = (chosen[j].start - chosen[i].end, after[j].start - after[i].end)
      frames_shared(after[i], after[j]) <= frames_shared(chosen[i], chosen[j])
        and if 0 <= old_gap and gap < old_gap { gap >= min_gap }
    }
  }
}

spec fn straddles_awkwardly(subtitle: Subtitle, cut: Int, margin: Int) -> Bool {
  subtitle.start < cut < subtitle.end and min(cut - subtitle.start, subtitle.end - cut) < margin
}

// Whether the subtitle at `index` follows every rule. This does share the code that finds tags,
// counts characters and looks for listed words, which is only tested.
pub spec fn passes(subtitles: [Subtitle], index: Int, checker: Checker) -> Bool {
  require 0 <= index < subtitles.size

  (subtitle, style, markup) = (subtitles[index], checker.style, checker.lines.markup)
  (frames, text) = (subtitle.end - subtitle.start, subtitle.text)
  is_readable(
    character_count(text, markup),
    frames,
    checker.frame_rate,
    style.max_characters_per_second,
  )
    and frames >= style.min_duration_frames
    and (index + 1 == subtitles.size
      or subtitles[index + 1].start - subtitle.end >= style.min_gap_frames)
    and not checker.cuts.frames.any(
      cut => straddles_awkwardly(subtitle, cut, style.cut_margin_frames)
    )
    and tags.strip(text, markup).lines().size <= style.max_lines
    and tags.strip(text, markup).lines().all(line => visible.length(line) <= style.max_line_length)
    and checker.lines.count_bad_endings(text) == 0
}

// Whether the subtitle at `index` has this fault, with the same help as `passes`.
pub spec fn has_fault(subtitles: [Subtitle], index: Int, fault: Fault, checker: Checker) -> Bool {
  require 0 <= index < subtitles.size

  (subtitle, style, markup) = (subtitles[index], checker.style, checker.lines.markup)
  (start, end, text) = (subtitle.start, subtitle.end, subtitle.text)
  (cuts, margin) = (checker.cuts.frames, style.cut_margin_frames)
  has_next = index + 1 < subtitles.size
  match fault {
    :too_fast => not is_readable(
      character_count(text, markup),
      end - start,
      checker.frame_rate,
      style.max_characters_per_second,
    )
    :too_brief => end - start < style.min_duration_frames
    :overlaps_next => has_next and subtitles[index + 1].start < end
    :gap_too_small => has_next and end <= subtitles[index + 1].start < end + style.min_gap_frames
    :starts_just_before_cut => cuts.any(cut => start < cut < end and cut - start < margin)
    :ends_just_after_cut => cuts.any(cut => start < cut < end and end - cut < margin)
    :line_too_long =>
      tags.strip(text, markup).lines().any(line => visible.length(line) > style.max_line_length)
    :too_many_lines => tags.strip(text, markup).lines().size > style.max_lines
    :bad_line_ending => checker.lines.count_bad_endings(text) > 0
  }
}

pub spec fn needs_shortening(subtitles: [Subtitle], index: Int, checker: Checker) -> Bool {
  require 0 <= index < subtitles.size

  has_fault(subtitles, index, :too_fast, checker)
    or has_fault(subtitles, index, :line_too_long, checker)
    or has_fault(subtitles, index, :too_many_lines, checker)
}
