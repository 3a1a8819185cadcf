// Runs the built server, for what a simulation can't show: real sockets and files, and the largest
// file that it takes.
import exec
import json { Json }
import settings
import unix
import web

data Login is Json { name: Text, password: Text }
data Session is Json { token: Text }

const admin = Login { name: "boss", password: "a long password" }

// The largest limits that a style can have.
data Style is Json {
  max_characters_per_second: Int = 17,
  max_line_length: Int = 200,
  max_lines: Int = 4,
  min_gap_frames: Int = 2,
  cut_margin_frames: Int = 12,
  max_shift_frames: Int = 60,
  snap_frames: Int = 12,
}

data Subtitle { start: Int, end: Int, text: Text }

data Submission is Json {
  title: Text = "The longest film",
  language: Text = "en",
  frame_rate: Int = 24,
  cuts: List<Int>,
  subtitles: List<Subtitle>,
}

data Report { outcome: Text, subtitles: List<Subtitle> }
data File is Json { id: Text, report: Report }

// Nearly 4 MiB, in which every subtitle needs a line break, and each pair has to share its time out
// differently.
fn largest_submission() -> Submission {
  text = "a ".repeat(179) + "b"  // This takes 507 frames to read.
  subtitles = List.filled_by(10_000, index => {
    pair_start = index / 2 * 1_100
    (start, end) = if index % 2 == 0 { (0, 480) } else { (480, 1_100) }
    Subtitle { start: pair_start + start, end: pair_start + end, text }
  })

  Submission { cuts: List.filled_by(20_000, index => index * 271), subtitles }
}

// Every subtitle is on screen with all the others, which takes the search past its limit.
fn most_crowded_submission() -> Submission {
  subtitles =
    List.filled_by(10_000, index => Subtitle { start: index / 10, end: 5_000 + index, text: "Hi" })
  Submission { cuts: [], subtitles }
}

// Every subtitle needs a line break, and misses a cut by 12 frames at each end.
fn most_snapped_submission() -> Submission {
  text = "a ".repeat(100) + "b"
  subtitles = List.filled_by(10_000, index => Subtitle {
    start: index * 400 + 12,
    end: index * 400 + 300,
    text,
  })

  Submission { cuts: subtitles.flat_map(each => [each.start - 12, each.end + 12]), subtitles }
}

data FileSubmission is Json {
  title: Text = "The longest film",
  language: Text = "en",
  frame_rate: Int = 24,
  cuts: List<Int>,
  vtt: Text,
}

fn time_at(frame: Int) -> Text {
  time = (frame * 1_000 + 12) / 24
  clock = [time / 3_600_000, time / 60_000 % 60, time / 1_000 % 60].map(part => part.zero_pad(2))
  "{clock.join(":")}.{(time % 1_000).zero_pad(3)}"
}

fn as_webvtt(subtitles: [Subtitle]) -> Text {
  blocks = subtitles.map(each => "{time_at(each.start)} --> {time_at(each.end)}\n{each.text}\n\n")
  "\u{feff}WEBVTT\n\n{blocks.join("")}".replace("\n", "\r\n")
}

// Starts the server, and waits until it says that it's ready.
fn start() -> exec.Child {
  program = settings.program("PROGRAM") else panic("PROGRAM isn't set")
  options = exec.Start {
    output: :pipe,
    error: :inherit,
    overrides: exec.any_environment(),
    settings: [
      exec.EnvVar { name: "ADMIN_NAME", value: "boss" },
      exec.EnvVar { name: "ADMIN_PASSWORD", value: "a long password" },
    ],
  }

  :started(server) = exec.start(program, options) else panic("the server didn't start")
  if Exec.stream(server, :output)?.next() is none { panic("the server didn't start") }
  server
}

// Logs in as the admin, and stores the style.
fn connect() -> web.Client {
  url = settings.url("URL") else panic("URL isn't set")

  // This waits as long as the route may take, since a build that isn't optimized is slow.
  var api = web.Client { site: web.site(url), timeout: 60s }
  token = api.post_json<Session>("/login", json.encode(admin)).token
  api.auth = web.bearer_from_secret(copy token, url)
  _ = api.request("/languages/en", web.Request {
    method: "PUT",
    body: :json(json.encode(Style {})),
  })

  api
}

fn submit<T: Json>(api: web.Client, submission: T) -> File {
  api.post_json<File>("/files", json.encode(submission))
}

fn check_largest_is_repaired(api: web.Client, largest: Submission) -> File {
  file = submit(api, largest)
  if file.report.outcome != "repaired" { panic("the file wasn't repaired") }
  file
}

fn check_repair_passes(api: web.Client, largest: Submission, report: Report) {
  repaired = Submission { ..largest, subtitles: report.subtitles }
  if submit(api, repaired).report != (Report { outcome: "passed", subtitles: repaired.subtitles }) {
    panic("the repaired file didn't come back unchanged")
  }
}

fn check_crowd_is_left_alone(api: web.Client) {
  crowded = most_crowded_submission()
  report = submit(api, crowded).report
  if report != (Report { outcome: "needs_a_person", subtitles: crowded.subtitles }) {
    panic("overlaps that can't be removed weren't left alone and reported")
  }
}

fn check_near_misses_are_snapped(api: web.Client) {
  near_misses = most_snapped_submission()
  snapped = submit(api, near_misses).report.subtitles
  if snapped.flat_map(each => [each.start, each.end]) != near_misses.cuts {
    panic("times that just missed cuts weren't put on them")
  }
}

fn check_webvtt_gets_same_report(api: web.Client, largest: Submission, report: Report) -> File {
  file = submit(api, FileSubmission { cuts: largest.cuts, vtt: as_webvtt(largest.subtitles) })
  if file.report != report { panic("the same subtitles got another report as WebVTT") }
  file
}

fn check_report_is_kept(api: web.Client, file: File) {
  if api.get_json<File>("/files/{file.id}") != file { panic("the report is lost") }
}

fn check_download_is_the_repair(api: web.Client, file: File) {
  download = api.request("/files/{file.id}/download", web.Request {}).body
  if download != as_webvtt(file.report.subtitles).bytes { panic("the download isn't the repair") }
}

fn check_stops_cleanly(take server: exec.Child) {
  // On Windows, :term is a kill.
  stopped = exec.stop(server, :term, 10s)
  if stopped is not :exited(0) and Process.system() is not :windows {
    panic("the server didn't stop cleanly")
  }
}

fn main() {
  var server = start()
  api = connect()
  largest = largest_submission()
  file = check_largest_is_repaired(api, largest)
  check_repair_passes(api, largest, file.report)
  check_crowd_is_left_alone(api)
  check_near_misses_are_snapped(api)
  webvtt_file = check_webvtt_gets_same_report(api, largest, file.report)

  // The report and the download are really on the disk.
  _ = exec.stop(server, :kill, 0s)
  server = start()
  check_report_is_kept(api, file)
  check_download_is_the_repair(api, webvtt_file)
  check_stops_cleanly(server)
}
