// What the tests of new times and of snaps share. Their slow models are in their own files.
import ./faults { Checker }
import ./repair { repair, Report }
import ./style { Style }
import ./subtitles { FrameRate, Span, Subtitle }

// A few subtitles, and all that decides their times.
pub data Scene {
  subtitles: List<Subtitle>,
  cuts: List<Int> = [],
  style: Style,
  frame_rate: FrameRate = 25,
}

pub fn Scene.checker(self) -> Checker { Checker(@style, @frame_rate, @cuts) }

pub fn Scene.submitted(self) -> List<Span> { @subtitles.map(subtitle => subtitle.span()) }

pub fn Scene.report(self) -> Report { repair(@subtitles, @checker()) }

pub fn Scene.repaired_times(self) -> List<(Int, Int)> {
  @report().subtitles.map(subtitle => (subtitle.start, subtitle.end))
}

// The models count these for themselves, so as not to rely on `Span.overlap`.
pub fn shared_frames(a: Span, b: Span) -> Int {
  var count = 0
  for frame in a.start..a.end { count += Int(b.start <= frame < b.end) }
  count
}
