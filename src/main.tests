// These tests run the real server on a simulated network, disk and clock.
import json
import tasks
import server/access_test { Customer }
import server/request_search
import server/scenarios {
  Reply, TestClient, anonymous, as_user, day, kill, start, count_files_containing, wait,
}
import server/two_worlds
import ./faults { Checker }
import ./repair { repair }
import ./samples { broadcast, english, shown, snapping }
import ./style { Style }
import ./subtitles { FrameRate, Span, Subtitle }

fn with_server(scenario: fn()) {
  scenarios.run(main, settings: ["ADMIN_NAME=boss", "ADMIN_PASSWORD=boss password"], scenario)
}

fn sign_up(name: Str) -> TestClient {
  as_user(name).with_login(anonymous().post("/join", "name={name}&password={name}+password", :form))
}

fn log_in(name: Str) -> TestClient {
  as_user(name)
    .with_login(anonymous().post("/login", "name={name}&password={name}+password", :form))
}

fn set_style(client: TestClient, language: Str, style: Style) -> Reply {
  client.put("/languages/{language}", json.encode(style))
}

// Signs up a translator, and gives English this style.
fn translator(name: Str, style: Style = english) -> TestClient {
  _ = set_style(log_in("boss"), "en", style)
  sign_up(name)
}

data SentFile is json.Json {
  title: Text = "Film",
  language: Text = "en",
  frame_rate: FrameRate = 25,
  cuts: List<Int> = [],
  subtitles: List<Subtitle>? = none,
  srt: Text? = none,
  vtt: Text? = none,
  max_shift_frames: Int? = none,
}

fn submit(client: TestClient, file: SentFile) -> Reply { client.post("/files", json.encode(file)) }

// These take the reply to a submission.
fn file_path(reply: Reply) -> Text { "/files/{reply.text_at("id")}" }
fn download_path(reply: Reply) -> Text { "{file_path(reply)}/download" }

// For a body that its type can't hold. Sets one field to any JSON, or with none, leaves it out.
fn with_raw_field<T: json.Json>(body: T, name: Str, value: Str?) -> Text {
  var fields = json.decode<Map<Text, json.RawJson>>(json.encode(body))
  match value {
    some(raw) => fields[name] = json.decode<json.RawJson>(raw)
    none => _ = fields.swap_remove(name)
  }

  json.encode(fields)
}

// In English, the film's opening can be repaired, and its closing stays too fast.
const opening = shown(0, 60, "We walked to the old station")
const closing = shown(200, 208, "Ten a side")

const film = SentFile {
  language: "EN",
  frame_rate: 23.976,
  cuts: [2],
  subtitles: [opening, closing],
}

test "an admin stores a style, and a translator can't" with scenarios {
  with_server(() => {
    expect set_style(log_in("boss"), "en", english).int_at("max_line_length") == 20
    expect set_style(sign_up("ann"), "en", english).status() == 403
    expect set_style(anonymous(), "en", english).status() == 401
  })
}

test "a lead keeps their own language's style, until they're dismissed" with scenarios {
  with_server(() => {
    (admin, lea, ann) = (log_in("boss"), sign_up("lea"), sign_up("ann"))
    expect lea.put("/leads/pt-BR/lea", "").status() == 403
    expect admin.put("/leads/pt-BR/nobody", "").status() == 404
    expect admin.put("/leads/pt-BR/lea", "").status() == 204
    expect admin.get("/leads").text_at("leads.0.name") == "lea"

    expect set_style(lea, "PT-br", english).status() == 200
    expect set_style(lea, "fr", english).status() == 403
    expect ann.get("/languages").json_at("languages") == `["pt-br"]`
    expect ann.get("/languages/pt-BR").body == json.encode(english)
    expect ann.get("/languages/fr").status() == 404

    expect admin.delete("/leads/pt-BR/lea").status() == 204
    expect admin.delete("/leads/pt-BR/lea").status() == 404
    expect set_style(lea, "pt-BR", english).status() == 403
  })
}

test "someone who takes the name of a lead who has left isn't a lead" with scenarios {
  with_server(() => {
    (admin, lea) = (log_in("boss"), sign_up("lea"))
    expect admin.put("/leads/en/lea", "").status() == 204
    expect lea.delete("/me").status() == 204
    expect admin.get("/leads").int_at("leads.size") == 0
    expect set_style(sign_up("lea"), "en", english).status() == 403
  })
}

test "a style that makes no sense is refused, and the reply names the field" with scenarios {
  (field, value, named) = each(
    ("max_characters_per_second", "0", "max_characters_per_second"),
    ("min_gap_frames", "-1", "min_gap_frames"),
    ("max_shift_frames", "1.5", "max_shift_frames"),
    ("no_break_after", `["a","of the"]`, "no_break_after[1]"),
  )

  with_server(() => {
    reply = log_in("boss").put("/languages/en", with_raw_field(english, field, value))
    expect reply.status() == 400 and reply.text_at("field") == named
  })
}

test "snap_frames is 0 unless it's given, and a bad one leaves the style as it was" with scenarios {
  with_server(() => {
    admin = log_in("boss")
    left_out = with_raw_field(english, "snap_frames", none)
    expect not left_out.contains("snap_frames")
    expect admin.put("/languages/en", left_out).int_at("snap_frames") == 0

    widest = Style { ..english, snap_frames: 12 }
    expect set_style(admin, "en", widest).int_at("snap_frames") == 12
    for bad in ["13", "-1", "1.5", "null", `"3"`] {
      reply = admin.put("/languages/en", with_raw_field(widest, "snap_frames", bad))
      expect reply.status() == 400 and reply.text_at("field") == "snap_frames"
      expect admin.get("/languages/en").body == json.encode(widest)
    }
  })
}

test "a translator gets the repairs and the passages to shorten" with scenarios {
  with_server(() => {
    reply = submit(translator("ann"), film)
    expect reply.status() == 201 and reply.text_at("report.outcome") == "needs_a_person"
    expect reply.json_at("report.subtitles.0")
      == `{"start":2,"end":60,"text":"We walked\nto the old station"}`
    expect reply.json_at("report.repairs.0.fixed") == `["starts_just_before_cut","line_too_long"]`
    expect reply.json_at("report.problems") == `[{"index":1,"faults":["too_fast"]}]`
    expect reply.json_at("report.passages_to_shorten.0.subtitles")
      == `[{"index":1,"text":"Ten a side","excess_characters":1}]`
  })
}

test "a translator can ask for a smaller distance" with scenarios {
  with_server(() => {
    reply = submit(translator("ann"), SentFile { ..film, max_shift_frames: 1 })
    expect reply.int_at("style.max_shift_frames") == 1
    expect reply.json_at("report.subtitles.1") == `{"start":199,"end":209,"text":"Ten a side"}`
  })
}

// Each language has a different style, and one tag is the start of another.
table Language | tag: Str | speed: Int | line_length: Int | shift: Int | snap: Int {
  english      | "EN"     | 12         | 20               | 5          | 0
  portuguese   | "pt"     | 20         | 14               | 2          | 12
  brazilian    | "pt-BR"  | 8          | 30               | 7          | 4
}

fn Language.style(self) -> Style {
  Style {
    ..english,
    max_characters_per_second: @speed,
    max_line_length: @line_length,
    max_shift_frames: @shift,
    snap_frames: @snap,
  }
}

type Frames = Int where 0 <= it <= 60
type Distance = Int where 0 <= it <= 8
type DrawnLines = List<(Frames, Frames, Distance)> where it.size <= 6

data DrawnFile {
  language: Language,
  frame_rate: FrameRate,
  cuts: List<Frames>,
  lines: DrawnLines,  // Each has a delay, a duration and a count of words.
  distance: Distance?,
}

fn DrawnFile.subtitles(self) -> List<Subtitle> {
  words = "We walked to the old station at noon".words().list()
  var start = 0, subtitles = List<Subtitle>()
  for (delay, duration, word_count) in @lines {
    start += delay
    subtitles.push(shown(start, start + 1 + duration, words[..word_count].join(" ")))
  }

  subtitles
}

fn DrawnFile.sent(self) -> SentFile {
  SentFile {
    language: @language.tag,
    frame_rate: @frame_rate,
    cuts: @cuts.map(cut => Int(cut)),
    subtitles: @subtitles(),
    max_shift_frames: @distance,
  }
}

type DrawnFiles = List<DrawnFile> where 1 <= it.size <= 8

test "the report that's sent and stored is the repair of what was submitted" (files: DrawnFiles)
    with scenarios {
  with_server(() => {
    (admin, ann) = (log_in("boss"), sign_up("ann"))
    for language in Language.all {
      expect set_style(admin, language.tag, language.style()).status() == 200
    }

    for file in files {
      sent = file.sent()
      reply = submit(ann, sent)
      distance = file.distance else file.language.shift
      expect reply.status() == if distance <= file.language.shift { 201 } else { 400 }
      if reply.status() == 400 { continue }

      style = Style { ..file.language.style(), max_shift_frames: distance }
      report = repair(file.subtitles(), Checker(style, sent.frame_rate, sent.cuts))
      expect reply.json_at("style") == json.encode(style)
      expect reply.json_at("report") == json.encode(report)
      expect ann.get(file_path(reply)).body == reply.body
      expect ann.get("/files").text_at("files.0.outcome") == report.outcome.name
    }
  })
}

test "a subtitle isn't stretched past the last frame that a file can have" with scenarios {
  with_server(() => {
    late = SentFile {
      ..film,
      subtitles: [opening, shown(999_999_992, 1_000_000_000, closing.text)],
    }

    expect submit(translator("ann"), late).int_at("report.subtitles.1.end") == 1_000_000_000
  })
}

test "a repaired file can be submitted again, from either end of the range" (file: DrawnFile)
    with scenarios {
  latest_end = file.subtitles().map(line => line.end).max() else 0
  delay = each(0, 1_000_000_000 - latest_end)
  sent = SentFile {
    ..file.sent(),
    subtitles: file.subtitles().map(line => shown(line.start + delay, line.end + delay, line.text)),
    max_shift_frames: none,
  }

  with_server(() => {
    _ = set_style(log_in("boss"), sent.language, file.language.style())
    ann = sign_up("ann")
    first = submit(ann, sent)
    subtitles = json.decode<List<Subtitle>>(first.json_at("report.subtitles"))
    second = submit(ann, SentFile { ..sent, subtitles })
    expect second.status() == 201
    expect (second.text_at("report.outcome") == "passed")
      == (first.text_at("report.outcome") != "needs_a_person")
  })
}

test "a file that makes no sense is refused, and the reply says why" with scenarios {
  (field, value, reason) = each(
    ("subtitles", `[{"start":0,"end":60.5,"text":"Hi"}]`, "subtitles[0].end"),
    ("subtitles", `[{"start":-1,"end":60,"text":"Hi"}]`, "subtitles[0].start"),
    (
      "subtitles",
      `[{"start":0,"end":60,"text":"Hi"},{"start":200,"end":200,"text":"Ho"}]`,
      "must end after it starts",
    ),
    (
      "subtitles",
      `[{"start":300,"end":360,"text":"Hi"},{"start":200,"end":208,"text":"Ho"}]`,
      "out_of_order",
    ),
    ("frame_rate", "0", "frame_rate"),
    ("language", `"fr"`, "has no style yet"),
    ("language", `"en-GB"`, "has no style yet"),
    ("max_shift_frames", "6", "more than the language's style allows"),
  )

  with_server(() => {
    ann = translator("ann")
    reply = ann.post("/files", with_raw_field(film, field, value))
    expect reply.status() == 400 and reply.contains(reason)
    expect ann.get("/files").int_at("files.size") == 0
  })
}

const station_srt = "1\r\n00:00:01,010 --> 00:00:05,010\r\n"
  + "We walked all the way back to the old station.\r\n\r\n"
  + "2\r\n00:00:05,010 --> 00:00:07,010\r\nYes.\r\n"

test "an SRT gets the report that its subtitles would" with scenarios {
  with_server(() => {
    ann = translator("ann", broadcast)
    subtitles = [
      shown(25, 125, "We walked all the way back to the old station."),
      shown(125, 175, "Yes."),
    ]

    reply = submit(ann, SentFile { srt: station_srt })
    expect reply.status() == 201 and reply.text_at("report.outcome") == "repaired"
    expect reply.json_at("report") == submit(ann, SentFile { subtitles }).json_at("report")
  })
}

test "only a file that's sent as WebVTT is judged as WebVTT" with scenarios {
  with_server(() => {
    ann = translator("ann", broadcast)
    block = "00:01.000 --> 00:09.000\n<c.yellow>Tom &amp; Jerry walked back to the old bridge.</c>"
    expect submit(ann, SentFile { vtt: "WEBVTT\n\n{block}" }).text_at("report.outcome") == "passed"
    expect submit(ann, SentFile { srt: block }).text_at("report.subtitles.0.text")
      == "<c.yellow>Tom &amp; Jerry walked\nback to the old bridge.</c>"
  })
}

test "a problem has its subtitle's start as the download writes it" with scenarios {
  with_server(() => {
    ann = translator("ann", broadcast)
    text = "00:01,000 --> 00:03,000\nHi.\n\n0:00:04.001 --> 00:09,000"
      + "\n{"m".repeat(43)}\n\n"
      + "1\n01:00:00,000 --> 01:00:00,500\nMuch too fast to be read in the time\n"
    reply = submit(ann, SentFile { srt: text, frame_rate: 23.976 })
    expect reply.json_at("report.problems.0")
      == `{"index":1,"faults":["line_too_long"],"time":"0:00:04.001"}`
    expect reply.json_at("report.problems.1")
      == `{"index":2,"faults":["too_fast"],"time":"00:59:59,516"}`
    expect json.decode<Subtitle>(reply.json_at("report.repairs.0.before")).span()
      == Span { start: 86_314, end: 86_326 }
    expect json.decode<Subtitle>(reply.json_at("report.subtitles.2")).span()
      == Span { start: 86_302, end: 86_338 }
    expect ann.get(file_path(reply)).body == reply.body
  })
}

test "a bad file is refused with its line, and nothing is stored" with scenarios {
  with_server(() => {
    ann = translator("ann", broadcast)
    for (sent, line) in [
      (
        SentFile {
          srt: "1\n00:00:01,000 --> 00:00:02,000\nHi.\n2\n00:00:03,000 --> 00:00:04,000\nYes.",
        },
        5,
      ),
      (SentFile { srt: "1\n00:00:61,000 --> 00:01:02,000\nHi." }, 2),
      (SentFile { srt: "1\n00:00:01,000 --> 00:00:01,010\nHi." }, 2),
      (
        SentFile {
          vtt: "1\n00:00:01,000 --> 00:00:02,015\nHi.\n\n2\n00:00:01,900 --> 00:00:04,000\nYes.\n",
        },
        1,
      ),
      (SentFile { srt: "Hello\n" }, 1),
      (SentFile { srt: "\n".repeat(12_344) + "Hello" }, 12_345),
    ] {
      reply = submit(ann, sent)
      expect reply.status() == 400 and reply.text_at("error") == "bad_file"
      expect reply.text_at("message").starts_with("line {line}: ")
    }

    expect ann.get("/files").int_at("files.size") == 0
  })
}

test "a request needs exactly one of subtitles, srt and vtt" with scenarios {
  with_server(() => {
    ann = translator("ann", broadcast)
    for reply in [
      submit(ann, SentFile {}),
      ann.post("/files", with_raw_field(SentFile {}, "srt", "null")),
      submit(ann, SentFile { srt: "", subtitles: [] }),
      submit(ann, SentFile { vtt: "WEBVTT", subtitles: [] }),
      submit(ann, SentFile { srt: "", vtt: "WEBVTT" }),
    ] {
      expect reply.status() == 400 and reply.text_at("error") == "bad_request"
    }
  })
}

test "a file that has lost letters is refused, and passes with its real ones" with scenarios {
  srt = "1\n00:00:04,000 --> 00:00:08,000\nDéjà vu, garçon.\n"
  garbled = "D\u{fffd}j\u{fffd} vu, gar\u{fffd}on."
  with_server(() => {
    ann = translator("ann", broadcast)
    whole = submit(ann, SentFile { srt })
    expect whole.text_at("report.outcome") == "passed"
    expect ann.get(download_path(whole)).body == srt

    listed = ann.get("/files").body
    for sent in [
      SentFile { srt: srt.replace("Déjà vu, garçon.", garbled) },
      SentFile { vtt: "WEBVTT\n\nNOTE {garbled}\n\n{srt}" },
    ] {
      reply = submit(ann, sent)
      expect reply.status() == 400 and reply.text_at("error") == "bad_file"
      message = reply.text_at("message")
      expect message.starts_with("line 3: ") and message.contains("UTF-8")
      expect ann.get("/files").body == listed
    }

    as_list = submit(ann, SentFile { ..film, subtitles: [opening, shown(200, 208, garbled)] })
    expect as_list.text_at("report.subtitles.1.text") == garbled
  })
}

test "a download is the repaired file, whatever the outcome" with scenarios {
  passing =
    "\u{feff}7\r\n00:00:01,019 --> 00:00:03,020 X1:40\r\n<i>Hello</i>\r\nthere.\r\n \r\n\r\n"
      + "9\r\n0:00:04.000 --> 0:00:05.000\r\nBye."
  rushed = "WEBVTT\n\n00:01.000 --> 00:01.040\nBeaucoup trop pressé pour être lu\n"
  with_server(() => {
    ann = translator("ann", broadcast)
    first = submit(ann, SentFile { srt: passing })
    expect first.text_at("report.outcome") == "passed"
    srt = ann.get(download_path(first))
    expect srt.status() == 200 and srt.body == passing
    expect srt.header("content-type") == "application/x-subrip; charset=utf-8"

    second = submit(ann, SentFile { vtt: rushed })
    expect second.text_at("report.outcome") == "needs_a_person"
    vtt = ann.get(download_path(second))
    expect vtt.body == rushed.replace("00:01.000 --> 00:01.040", "00:00:00.520 --> 00:00:01.520")
    expect vtt.header("content-type") == "text/vtt; charset=utf-8"
  })
}

test "a download and a problem's time go by the snapped times" with scenarios {
  srt = "1\n00:00:04,085 --> 00:00:08,010\n"
    + "- Are you coming with us to the station tonight?\n- No.\n"
  sent = SentFile { srt, cuts: [100] }
  with_server(() => {
    ann = translator("ann", broadcast)
    earlier = submit(ann, sent)
    expect set_style(log_in("boss"), "en", snapping).status() == 200

    reply = submit(ann, sent)
    expect reply.int_at("style.snap_frames") == 3
    expect json.decode<Subtitle>(reply.json_at("report.subtitles.0")).span()
      == Span { start: 100, end: 200 }
    expect reply.json_at("report.problems")
      == `[{"index":0,"faults":["line_too_long"],"time":"00:00:04,000"}]`
    expect ann.get(download_path(reply)).body == srt.replace("04,085", "04,000")

    // A translator's own distance limits a snap too.
    held = submit(ann, SentFile { ..sent, max_shift_frames: 1 })
    expect ann.get(download_path(held)).body == srt

    // A file from before the style had snaps is as it was.
    expect earlier.int_at("style.snap_frames") == 0
    expect ann.get(file_path(earlier)).body == earlier.body
    expect ann.get(download_path(earlier)).body == srt
  })
}

test "a download passes when it's sent again, and outlasts a change of style and a crash"
    with scenarios {
  with_server(() => {
    ann = translator("ann", broadcast)
    first = submit(ann, SentFile { srt: station_srt })
    repaired = station_srt.replace("way ", "way\r\n").replace("05,010 -->", "05,080 -->")
    expect ann.get(download_path(first)).body == repaired

    second = submit(ann, SentFile { srt: repaired })
    expect second.text_at("report.outcome") == "passed"
    expect second.json_at("report.subtitles") == first.json_at("report.subtitles")

    expect set_style(log_in("boss"), "en", english).status() == 200
    kill()
    start([])
    expect ann.get(download_path(first)).body == repaired
  })
}

test "a download is its translator's alone, and is erased with the file" with scenarios {
  with_server(() => {
    ann = translator("ann", broadcast)
    reply = submit(ann, SentFile { vtt: "WEBVTT\n\nNOTE Ann's secret" })
    path = download_path(reply)
    expect sign_up("bo").get(path).status() == 404 and log_in("boss").get(path).status() == 404
    expect anonymous().get(path).status() == 401
    expect count_files_containing("Ann's secret") > 0

    expect ann.delete(file_path(reply)).status() == 204
    expect ann.get(path).status() == 404
    wait(day)
    expect count_files_containing("Ann's secret") == 0
  })
}

test "a download that races with its deletion is whole, or isn't found" with scenarios {
  with_server(() => {
    ann = translator("ann", broadcast)
    file = submit(ann, SentFile { srt: station_srt })
    whole = ann.get(download_path(file)).body
    replies = simulate(only: [], () => tasks.map_index(3, i => {
      if i == 0 { ann.delete(file_path(file)) } else { ann.get(download_path(file)) }
    }))

    expect replies[0].status() == 204
    expect replies[1..].all(reply => reply.status() == 404 or reply.body == whole)
  })
}

test "a file that was sent as a list has no download, and only its translator is told"
    with scenarios {
  with_server(() => {
    ann = translator("ann")
    path = download_path(submit(ann, film))
    refusal = ann.get(path)
    expect refusal.status() == 409 and refusal.text_at("error") == "no_source"
    expect sign_up("bo").get(path).status() == 404 and log_in("boss").get(path).status() == 404
  })
}

// Under this style, unlike English's own, the film can be wholly repaired.
const lenient = Style { ..english, max_characters_per_second: 30 }

test "a report stays the same after a crash and a change of style" with scenarios {
  with_server(() => {
    ann = translator("ann")
    reply = submit(ann, film)
    expect set_style(log_in("boss"), "en", lenient).status() == 200
    kill()
    start([])
    expect ann.get(file_path(reply)).body == reply.body
    expect submit(ann, film).text_at("report.outcome") == "repaired"
  })
}

test "files are listed newest first, a page at a time" with scenarios {
  with_server(() => {
    ann = translator("ann")
    for title in ["One", "Two"] { _ = submit(ann, SentFile { ..film, title }) }
    page = ann.get("/files?limit=1")
    expect page.text_at("files.0.title") == "Two"
    expect ann.get("/files?from={page.text_at("next")}").text_at("files.0.title") == "One"
  })
}

test "a file that's submitted while the style changes shows the style that was used"
    with scenarios {
  with_server(() => {
    (ann, admin) = (translator("ann"), log_in("boss"))
    replies = simulate(only: [], () => tasks.map_index(3, i => {
      if i == 0 { return set_style(admin, "en", lenient) }

      submit(ann, film)
    }))

    for reply in replies[1..] {
      is_lenient = reply.int_at("style.max_characters_per_second") == 30
      expect is_lenient == (reply.text_at("report.outcome") == "repaired")
    }
  })
}

test "when two requests delete the same file, only one succeeds" with scenarios {
  with_server(() => {
    ann = translator("ann")
    id = submit(ann, film).text_at("id")
    statuses = simulate(only: [], () => tasks.map_index(2, _ => ann.delete("/files/{id}").status()))
    expect statuses.has(204) and statuses.has(404)
    expect ann.get("/files/{id}").status() == 404
  })
}

fn submit_once(client: TestClient, i: Int) -> Reply {
  submit(client.with_header("idempotency-key", "key-{i}"), film)
}

test "whatever fails, an acknowledged file is kept and a retry doesn't save it twice"
    with scenarios {
  with_server(() => {
    ann = translator("ann")
    replies = simulate(() => tasks.map_index(2, i => submit_once(ann, i)))
    for reply in replies {
      if reply.end is :status(201) { expect ann.get(file_path(reply)).body == reply.body }
    }

    retries = tasks.map_index(2, i => submit_once(ann, i))
    expect retries.all(reply => reply.status() == 201)
    expect ann.get("/files").int_at("files.size") == 2
  })
}

test "a retry of a saved file isn't refused when the style's distance has shrunk" with scenarios {
  with_server(() => {
    ann = translator("ann").with_header("idempotency-key", "key")
    sent = SentFile { ..film, max_shift_frames: 5 }
    first = submit(ann, sent)
    narrower = Style { ..english, max_shift_frames: 2 }
    expect set_style(log_in("boss"), "en", narrower).status() == 200
    expect submit(ann, sent).body == first.body
  })
}

test "a retry gets the first reply, whatever the style has become" (file: DrawnFile, later: Style)
    with scenarios {
  with_server(() => {
    (admin, ann) = (log_in("boss"), sign_up("ann").with_header("idempotency-key", "key"))
    sent = file.sent()
    expect set_style(admin, sent.language, Style { ..english, max_shift_frames: 8 }).status() == 200
    first = submit(ann, sent)
    expect set_style(admin, sent.language, later).status() == 200

    retry = submit(ann, sent)
    expect retry.status() == 201 and retry.body == first.body
    expect ann.get("/files").int_at("files.size") == 1
  })
}

test "a retry of a deleted file gets the first reply, and saves nothing" with scenarios {
  with_server(() => {
    ann = translator("ann")
    first = submit_once(ann, 0)
    expect ann.delete(file_path(first)).status() == 204

    retry = submit_once(ann, 0)
    expect retry.status() == 201 and retry.body == first.body
    expect ann.get(file_path(retry)).status() == 404
    expect ann.get("/files").int_at("files.size") == 0
  })
}

test "nobody else can tell that Ann has a file" with scenarios {
  two_worlds.run(with_server, worlds => {
    (ann, bo) = (translator("ann"), translator("bo"))
    _ = worlds.secretly(
      owner: ann,
      outsiders: [bo, log_in("boss"), anonymous()],
      () => submit(ann, film),
    )
  })
}

// A customer is one translator, who also leads English.
fn set_up_customer(name: Str) -> Customer {
  (owner, spare, admin) = (sign_up(name), log_in(name), log_in("boss"))
  _ = admin.put("/leads/en/{name}", "")
  _ = set_style(owner, "en", english)
  subtitles = [Subtitle { ..opening, text: "We walked to the old {name}" }, closing]
  _ = submit(owner, SentFile { ..film, title: name, subtitles })

  // This is the film's last subtitle. The access test would take new frames or words for ids.
  srt = "{name}\n00:08,000 --> 00:08,320\nTen a side"
  _ = submit(owner, SentFile { title: name, srt })
  _ = submit(owner, SentFile { title: name, vtt: "WEBVTT\n\n{srt}" })
  Customer {
    people: [owner],
    staff: [admin],
    staff_only: ["/leads/*"],
    leavers: [(spare, spare.new_request("POST", "/logout", ""))],
  }
}

test "each route keeps translators apart" with scenarios {
  set_time_limit(5m)
  access_test.run(with_server, set_up_customer, [:shared("/languages/*")])
}

test "no sequence of requests breaks a rule" (seed: request_search.Seed) with scenarios {
  request_search.run(with_server, seed, set_up_customer)
}

test "an old session needs the password to delete the account" with scenarios {
  with_server(() => {
    ann = sign_up("ann")
    wait(day)
    expect ann.delete("/me").status() == 403
    expect ann.call("DELETE", "/me", `{"password":"ann password"}`).status() == 204
  })
}

test "closing an account deletes its files, and leaves its styles" with scenarios {
  with_server(() => {
    (admin, lea, ann) = (log_in("boss"), sign_up("lea"), sign_up("ann"))
    expect admin.put("/leads/en/lea", "").status() == 204
    expect set_style(lea, "en", english).status() == 200
    kept = submit(ann, SentFile { ..film, title: "Ann's secret" })
    for _ in 0..7 {
      expect submit(lea, SentFile { ..film, title: "Lea's secret" }).status() == 201
    }

    expect count_files_containing("Lea's secret") > 0

    expect lea.delete("/me").status() == 204
    wait(day)
    expect count_files_containing("Lea's secret") == 0
    expect count_files_containing("Ann's secret") > 0
    expect ann.get(file_path(kept)).body == kept.body
    expect ann.get("/languages/en").body == json.encode(english)
  })
}

test "once the last admin has left, only a restart with a new name adds another" with scenarios {
  with_server(() => {
    ann = translator("ann")
    expect log_in("boss").delete("/me").status() == 204
    for name in ["boss", "ann", "chief"] {
      kill()
      start(["ADMIN_NAME={name}", "ADMIN_PASSWORD={name} password"])
    }

    expect anonymous().post("/login", "name=boss&password=boss+password", :form).status() == 401
    expect ann.get("/leads").status() == 403
    expect log_in("chief").get("/leads").status() == 200
    expect ann.get("/languages/en").body == json.encode(english)
  })
}
