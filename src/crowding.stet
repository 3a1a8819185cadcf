// Subtitles that stay on screen past their neighbor, as a sign does over several lines of dialogue.
// The search for new times has to keep the later ones from running further into them.
import ./subtitles { Span, Subtitle }

// How the search treats a subtitle, when it places those beyond its neighbor.
pub type Role =
  | ignored
  | fixed  // They take it to end where it did, and it doesn't outlast that.

// A subtitle can only reach past its neighbor by overlapping it, and no new overlap is made.
pub fn choose_roles(subtitles: [Subtitle], shift: Int) -> List<Role> {
  List.filled_by(subtitles.size, index => {
    beyond = subtitles.get(index + 2) else return :ignored
    end = subtitles[index].end
    can_reach = end > subtitles[index + 1].start and end + shift > beyond.start - shift
    if can_reach { :fixed } else { :ignored }
  })
}

// Whether any subtitle overlaps one that isn't its neighbor.
pub fn is_crowded(spans: [Span]) -> Bool {
  any index in 2..spans.size { spans[index - 2].end > spans[index].start }
}

// What earlier subtitles, other than its neighbor, mean for one that starts at some frame: how many
// are still on screen, and how long it may last without widening an overlap.
pub data Crowd { overlaps: Int = 0, max_duration: Int = Int.max_value() }

// `ends` are those of the fixed subtitles, in order. Of the ones that are still on screen, the
// first to end had the narrowest overlap, and the last to end could have the widest.
pub fn Crowd.of_fixed(ends: [Int], original: Span, start: Int) -> Crowd {
  showing = ends[ends.partition_point(end => end <= start)..]
  var crowd = Crowd { overlaps: showing.size }
  for end in showing.first_items(1) + showing.last_items(1) {
    shared = Span { start: 0, end }.overlap(original)
    if end - start > shared { crowd.max_duration = min(crowd.max_duration, shared) }
  }

  crowd
}
