// Subtitles that stay on screen past their neighbor, as a sign does over several lines of dialogue.
// The best times for those lines depend on where the sign ends, so the search plans each of them
// once for every end that it could have. Each such plan is called a row.
import ./subtitles { Span, Subtitle }

// How the search treats a subtitle, when it places those beyond its neighbor.
pub type Role =
  | ignored
  | followed  // They have a row for each of its ends.
  | fixed     // They take it to end where it did, and it doesn't outlast that.

// A line that's under two signs has a row for each pair of ends, and so on, so there has to be a
// limit. This one is on a file's extra rows times the starts in each, and keeps the search for them
// to about 100 MB, and to a second or two at the largest distance.
pub const max_extra_starts = 1_000_000

pub type Crowding {
  pub readonly roles: List<Role>,
  followed_by: List<List<Int>>,  // For each subtitle, the earlier ones whose ends it has rows for.
  shift: Int,
}

// Follows every suspect that could reach past its neighbor, as long as `limit` allows.
pub fn Crowding.new(subtitles: [Subtitle], is_suspect: [Bool], shift: Int, limit: Int) -> Crowding {
  var spare = limit
  var crowding = Crowding {
    roles: List.filled(subtitles.size, Role.ignored),
    followed_by: List.filled(subtitles.size, List<Int>()),
    shift,
  }

  for index, subtitle in subtitles {
    if not is_suspect[index] { continue }

    // No new overlap is made, so only one that overlaps its neighbor can reach any further.
    out_of_reach = subtitles.partition_point(later => later.start - shift < subtitle.end + shift)
    if out_of_reach <= index + 2 or subtitle.end <= subtitles[index + 1].start { continue }

    crowding.roles[index] = :fixed
    if shift == 0 { continue }  // It can only end where it did.
    spare = crowding.spare_after_following(index + 1, out_of_reach, spare) else continue
    crowding.roles[index] = :followed
    for later in index + 1..out_of_reach { crowding.followed_by[later].push(index) }
  }

  crowding
}

// What's left of `spare` if the subtitles from `first` up to `last` follow one more end.
fn Crowding.spare_after_following(self, first: Int, last: Int, spare: Int) -> Int? {
  var left = spare
  for index in first..last {
    left -= @row_count(index) * (@choices() - 1) * @choices()
    if left < 0 { return none }
  }

  left
}

// How many frames a start or an end has to choose from.
fn Crowding.choices(self) -> Int { 2 * @shift + 1 }

pub fn Crowding.row_count(self, index: Int) -> Int { @choices().pow(@followed_by[index].size) }

// A row's number has a digit for each followed subtitle, which is the offset of its end. The latest
// subtitle has the last digit.
pub fn Crowding.row(self, index: Int, end_offsets: [u8]) -> Int {
  var row = 0
  for earlier in @followed_by[index] { row = row * @choices() + end_offsets[earlier] }
  row
}

// Sets the offsets that a row's number stands for.
pub fn Crowding.read_row(self, index: Int, row: Int, edit end_offsets: List<u8>) {
  var digits = row
  for earlier in reverse @followed_by[index] {
    end_offsets[earlier] = u8(digits % @choices())
    digits /= @choices()
  }
}

// Whether only suspects are still on screen when a subtitle beyond their neighbor starts.
pub fn only_suspects_crowd(spans: [Span], is_suspect: [Bool]) -> Bool {
  every index in 2..spans.size {
    is_suspect[index - 2] or spans[index - 2].end <= spans[index].start
  }
}

// What earlier subtitles, other than its neighbor, mean for one that starts at some frame: how many
// are still on screen, and how long it may last without widening an overlap.
pub data Crowd { overlaps: Int = 0, max_duration: Int = Int.max_value() }

// `ends` are those of the fixed subtitles, in order. Of the ones that are still on screen, the
// first to end had the narrowest overlap, and the last to end could have the widest.
pub fn Crowd.of_fixed(ends: [Int], original: Span, start: Int) -> Crowd {
  showing = ends[ends.partition_point(end => end <= start)..]
  var crowd = Crowd { overlaps: showing.size }
  for end in showing.first_items(1) + showing.last_items(1) {
    crowd.hold_to(Span { start: 0, end }.overlap(original), end - start)
  }

  crowd
}

// Adds the followed subtitles to the crowd around the one at `index`, if that starts at `start`.
pub fn Crowding.add_followed(
  self,
  take crowd: Crowd,
  subtitles: [Subtitle],
  index: Int,
  start: Int,
  end_offsets: [u8],
) -> Crowd {
  for earlier in @followed_by[index] {
    frames_left = subtitles[earlier].end - @shift + end_offsets[earlier] - start
    if earlier == index - 1 or frames_left <= 0 { continue }
    crowd.overlaps += 1
    crowd.hold_to(subtitles[earlier].span().overlap(subtitles[index].span()), frames_left)
  }

  crowd
}

// Allows for an earlier subtitle that shared `shared` frames with this one, and is on screen for
// `frames_left` more once this one has started.
fn Crowd.hold_to(edit self, shared: Int, frames_left: Int) {
  if frames_left > shared { @max_duration = min(@max_duration, shared) }
}
