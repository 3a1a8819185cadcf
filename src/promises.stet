// What a repair promises, in the spec's terms. Only claims use these. Keep them apart from the code
// that they judge, so that one slip can't change both.
import ./subtitles { Subtitle }

// Each subtitle has the same words, byte for byte and in the same order.
pub spec fn keeps_every_word(before: [Subtitle], after: [Subtitle]) -> Bool {
  after.size == before.size
    and every i, subtitle in after { subtitle.text.word_list() == before[i].text.word_list() }
}

pub spec fn is_within_distance(before: Subtitle, start: Int, end: Int, distance: Int) -> Bool {
  before.start - distance <= start <= before.start + distance
    and before.end - distance <= end <= before.end + distance
}

pub spec fn stays_within(distance: Int, before: [Subtitle], after: [Subtitle]) -> Bool {
  after.size == before.size and every i, moved in after {
    is_within_distance(before[i], moved.start, moved.end, distance)
  }
}

spec fn share_a_frame(a: Subtitle, b: Subtitle) -> Bool { a.start < b.end and b.start < a.end }

// This is about any two subtitles, and not just neighbors.
pub spec fn adds_no_overlap(before: [Subtitle], after: [Subtitle]) -> Bool {
  after.size == before.size and every j in 0..after.size {
    every i in 0..j {
      if share_a_frame(after[i], after[j]) { share_a_frame(before[i], before[j]) }
    }
  }
}
