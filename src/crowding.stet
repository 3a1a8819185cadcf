// Subtitles that reach past their neighbor, as a sign does over several lines of dialogue. The
// least gap after a subtitle is part of its reach. The best times for those lines depend on where
// the sign ends, so the search plans each of them once for every end that it could have. Each such
// plan is called a row.
import ./style { Style }
import ./subtitles { Span, Subtitle }
import ./timing_costs { narrows_gap }

// How the search treats a subtitle, when it places those beyond its neighbor.
pub type Role =
  | ignored
  | followed  // They have a row for each of its ends.
  | fixed     // They take it to end where it did, and it doesn't outlast that.

// A line that's under two signs has a row for each pair of ends, and so on, so there has to be a
// limit. This one is on a file's extra rows times the starts in each, and keeps the search for them
// to about 100 MB, and to a second or two at the largest distance.
pub const max_extra_starts = 1_000_000

pub type Crowding {
  pub readonly roles: List<Role>,
  followed_by: List<List<Int>>,  // For each subtitle, the earlier ones whose ends it has rows for.
  shift: Int,
  min_gap: Int,
}

// Follows every suspect that could reach past its neighbor, as long as `limit` allows. Any other
// subtitle is taken to reach no further than its neighbor. `best_times` chooses the suspects.
pub fn Crowding.new(
  subtitles: [Subtitle],
  is_suspect: [Bool],
  style: Style,
  limit: Int,
) -> Crowding {
  (shift, min_gap) = (style.max_shift_frames, style.min_gap_frames)
  var spare = limit
  var crowding = Crowding {
    roles: List.filled(subtitles.size, Role.ignored),
    followed_by: List.filled(subtitles.size, List<Int>()),
    shift,
    min_gap,
  }

  for index, subtitle in subtitles {
    if not is_suspect[index] { continue }

    // One that has the least gap before its neighbor keeps it, and so reaches no further.
    reach = subtitle.end + min_gap
    out_of_reach = subtitles.partition_point(later => later.start - shift < reach + shift)
    if out_of_reach <= index + 2 or reach <= subtitles[index + 1].start { continue }

    crowding.roles[index] = :fixed
    if shift == 0 { continue }  // It can only end where it did.
    spare = crowding.spare_after_following(index + 1, out_of_reach, spare) else continue
    crowding.roles[index] = :followed
    for later in index + 1..out_of_reach { crowding.followed_by[later].push(index) }
  }

  crowding
}

// What's left of `spare` if the subtitles from `first` up to `last` follow one more end.
fn Crowding.spare_after_following(self, first: Int, last: Int, spare: Int) -> Int? {
  var left = spare
  for index in first..last {
    left -= @row_count(index) * (@choices() - 1) * @choices()
    if left < 0 { return none }
  }

  left
}

// How many frames a start or an end has to choose from.
fn Crowding.choices(self) -> Int { 2 * @shift + 1 }

pub fn Crowding.row_count(self, index: Int) -> Int { @choices().pow(@followed_by[index].size) }

// A row's number has a digit for each followed subtitle, which is the offset of its end. The latest
// subtitle has the last digit.
pub fn Crowding.row(self, index: Int, end_offsets: [u8]) -> Int {
  var row = 0
  for earlier in @followed_by[index] { row = row * @choices() + end_offsets[earlier] }
  row
}

// Sets the offsets that a row's number stands for.
pub fn Crowding.read_row(self, index: Int, row: Int, edit end_offsets: List<u8>) {
  var digits = row
  for earlier in reverse @followed_by[index] {
    end_offsets[earlier] = u8(digits % @choices())
    digits /= @choices()
  }
}

// Whether only suspects are still on screen when a subtitle beyond their neighbor starts.
pub fn only_suspects_crowd(spans: [Span], is_suspect: [Bool]) -> Bool {
  every index in 2..spans.size {
    is_suspect[index - 2] or spans[index - 2].end <= spans[index].start
  }
}

// The subtitles that `spans` bring too close to a later one.
pub fn with_narrowed_gap(submitted: [Span], spans: [Span], min_gap: Int) -> List<Int> {
  var found = List<Int>()
  for index, span in spans {
    out_of_reach = spans.partition_point(later => later.start < span.end + min_gap)
    is_narrowed = any later in index + 1..out_of_reach {
      narrows_gap(
        spans[later].start - span.end,
        submitted[later].start - submitted[index].end,
        min_gap,
      )
    }

    if is_narrowed { found.push(index) }
  }

  found
}

// What earlier subtitles, other than its neighbor, mean for one that starts at some frame: how many
// are still on screen, and how long it may last without widening an overlap. A start that would
// make an overlap or narrow a gap is forbidden, and gets none in place of a crowd.
pub data Crowd { overlaps: Int = 0, max_duration: Int = Int.max_value() }

// `ends` are those of the fixed subtitles, in order. Of the ones that are still on screen, the
// first to end had the narrowest overlap, and the last to end could have the widest. Of the ones
// that it didn't overlap, the last to end is the closest.
pub fn Crowd.of_fixed(ends: [Int], original: Span, start: Int, min_gap: Int) -> Crowd? {
  if ends[..ends.partition_point(end => end <= original.start)].last() is some(closest)
      and narrows_gap(start - closest, original.start - closest, min_gap) {
    return none
  }

  showing = ends[ends.partition_point(end => end <= start)..]
  var crowd = Crowd { overlaps: showing.size }
  for end in showing.first_items(1) + showing.last_items(1) {
    crowd = try crowd.held_to(Span { start: 0, end }.overlap(original), end - start)
  }

  crowd
}

// Adds the followed subtitles to the crowd around the one at `index`, if that starts at `start`.
pub fn Crowding.add_followed(
  self,
  take crowd: Crowd,
  subtitles: [Subtitle],
  index: Int,
  start: Int,
  end_offsets: [u8],
) -> Crowd? {
  for earlier in @followed_by[index] {
    if earlier == index - 1 { continue }
    frames_left = subtitles[earlier].end - @shift + end_offsets[earlier] - start
    original_gap = subtitles[index].start - subtitles[earlier].end
    if narrows_gap(-frames_left, original_gap, @min_gap) { return none }
    if frames_left <= 0 { continue }
    crowd.overlaps += 1
    crowd =
      try crowd.held_to(subtitles[earlier].span().overlap(subtitles[index].span()), frames_left)
  }

  crowd
}

// Allows for an earlier subtitle that shared `shared` frames with this one, and is on screen for
// `frames_left` more once this one has started.
fn Crowd.held_to(self, shared: Int, frames_left: Int) -> Crowd? {
  if frames_left <= shared { return self }
  if shared == 0 { return none }
  Crowd { ..self, max_duration: min(@max_duration, shared) }
}
