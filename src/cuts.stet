// The frames where the picture cuts, and whether a subtitle straddles one awkwardly or just misses
// one.

// A cut's frame is the first of the new shot. A subtitle that runs across it has to be on screen
// for at least `margin` frames on each side.
pub type Cuts { pub readonly frames: List<Int>, pub readonly margin: Int }
  claim every j in 0..@frames.size {
    every i in 0..j { @frames[i] <= @frames[j] }
  }

pub fn Cuts.new(frames: [Int], margin: Int) -> Cuts { Cuts { frames: frames.sorted(), margin } }

pub fn Cuts.has(self, frame: Int) -> Bool {
  @frames.get(@frames.partition_point(cut => cut < frame)) == frame
}

// The first cut after `start`, if it's within the margin. A subtitle that starts there is awkward
// unless it has ended by that cut.
pub fn Cuts.just_after(self, start: Int) -> Int? {
  claim if result is some(found) { @frames.has(found) and start < found < start + @margin }
  claim every other in @frames {
    if start < other < start + @margin { result is some(found) and found <= other }
  }

  cut = try @frames.get(@frames.partition_point(frame => frame <= start))
  if cut - start < @margin { cut } else { none }
}

// The last cut before `end`, if it's within the margin. A subtitle that ends there is awkward
// unless it starts on that cut or later.
pub fn Cuts.just_before(self, end: Int) -> Int? {
  claim if result is some(found) { @frames.has(found) and end - @margin < found < end }
  claim every other in @frames {
    if end - @margin < other < end { result is some(found) and found >= other }
  }

  cut = try @frames.get(@frames.partition_point(frame => frame < end) - 1)
  if end - cut < @margin { cut } else { none }
}

// The nearest cut that's 1 to `reach` frames before `start`, unless `start` is on a cut.
pub fn Cuts.missed_by_start(self, start: Int, reach: Int) -> Int? {
  claim if result is some(found) {
    @frames.has(found)
      and start - reach <= found < start
      and not @frames.any(other => found < other <= start)
  }

  cut = try @frames.get(@frames.partition_point(frame => frame <= start) - 1)
  if 1 <= start - cut <= reach { cut } else { none }
}

// The nearest cut that's 1 to `reach` frames after `end`, unless `end` is on a cut.
pub fn Cuts.missed_by_end(self, end: Int, reach: Int) -> Int? {
  claim if result is some(found) {
    @frames.has(found)
      and end < found <= end + reach
      and not @frames.any(other => end <= other < found)
  }

  cut = try @frames.get(@frames.partition_point(frame => frame < end))
  if 1 <= cut - end <= reach { cut } else { none }
}

test "the nearest cut is found, whatever order the cuts came in" {
  cuts = Cuts([102, 50, 100, 100], 6)
  expect cuts.just_after(97) == 100 and cuts.just_after(100) == 102
  expect cuts.just_before(105) == 102 and cuts.just_before(102) == 100
  expect cuts.just_after(each(94, 102)) is none
  expect cuts.just_before(each(50, 108)) is none
}
