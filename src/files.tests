// Submitting, listing and deleting files, through the whole server.
import json
import tasks
import server/scenarios { kill, start }
import ./clients {
  closing, download_path, file_path, film, lenient, logged_in, opening, SentFile, put_style,
  sign_up, station_srt, submit, translator, with_raw_field,
}
import ./drawn_files { DrawnFile, Language }
import ./faults { Checker }
import ./main { with_server }
import ./repair { repair }
import ./samples { broadcast, shown }
import ./style { Style }
import ./subtitles { Span, Subtitle }

// Lists of subtitles

test "a translator gets the repairs and the passages to shorten" with scenarios {
  with_server(() => {
    reply = submit(translator("ann"), film)
    expect reply.status() == 201 and reply.text_at("report.outcome") == "needs_a_person"
    expect reply.json_at("report.subtitles.0")
      == `{"start":2,"end":60,"text":"We walked\nto the old station"}`
    expect reply.json_at("report.repairs.0.fixed") == `["starts_just_before_cut","line_too_long"]`
    expect reply.json_at("report.problems") == `[{"index":1,"faults":["too_fast"]}]`
    expect reply.json_at("report.passages_to_shorten.0.subtitles")
      == `[{"index":1,"text":"Ten a side","excess_characters":1}]`
  })
}

test "a translator can ask for a smaller distance" with scenarios {
  with_server(() => {
    reply = submit(translator("ann"), SentFile { ..film, max_shift_frames: 1 })
    expect reply.int_at("style.max_shift_frames") == 1
    expect reply.json_at("report.subtitles.1") == `{"start":199,"end":209,"text":"Ten a side"}`
  })
}

type DrawnFiles = List<DrawnFile> where 1 <= it.size <= 8

test "the report that's sent and stored is the repair of what was submitted" (files: DrawnFiles)
    with scenarios {
  with_server(() => {
    (admin, ann) = (logged_in("boss"), sign_up("ann"))
    for language in Language.all {
      expect put_style(admin, language.tag, language.style()).status() == 200
    }

    for file in files {
      sent = file.sent()
      reply = submit(ann, sent)
      distance = file.distance else file.language.shift
      expect reply.status() == if distance <= file.language.shift { 201 } else { 400 }
      if reply.status() == 400 { continue }

      style = Style { ..file.language.style(), max_shift_frames: distance }
      report = repair(file.subtitles(), Checker(style, sent.frame_rate, sent.cuts))
      expect reply.json_at("style") == json.encode(style)
      expect reply.json_at("report") == json.encode(report)
      expect ann.get(file_path(reply)).body == reply.body
      expect ann.get("/files").text_at("files.0.outcome") == report.outcome.name
    }
  })
}

test "a subtitle isn't stretched past the last frame that a file can have" with scenarios {
  with_server(() => {
    late = SentFile {
      ..film,
      subtitles: [opening, shown(999_999_992, 1_000_000_000, closing.text)],
    }

    expect submit(translator("ann"), late).int_at("report.subtitles.1.end") == 1_000_000_000
  })
}

test "a repaired file can be submitted again, from either end of the range" (file: DrawnFile)
    with scenarios {
  latest_end = file.subtitles().map(line => line.end).max() else 0
  delay = each(0, 1_000_000_000 - latest_end)
  sent = SentFile {
    ..file.sent(),
    subtitles: file.subtitles().map(line => shown(line.start + delay, line.end + delay, line.text)),
    max_shift_frames: none,
  }

  with_server(() => {
    _ = put_style(logged_in("boss"), sent.language, file.language.style())
    ann = sign_up("ann")
    first = submit(ann, sent)
    subtitles = json.decode<List<Subtitle>>(first.json_at("report.subtitles"))
    second = submit(ann, SentFile { ..sent, subtitles })
    expect second.status() == 201
    expect (second.text_at("report.outcome") == "passed")
      == (first.text_at("report.outcome") != "needs_a_person")
  })
}

// SRT and WebVTT

test "an SRT gets the report that its subtitles would" with scenarios {
  with_server(() => {
    ann = translator("ann", broadcast)
    subtitles = [
      shown(25, 125, "We walked all the way back to the old station."),
      shown(125, 175, "Yes."),
    ]

    reply = submit(ann, SentFile { srt: station_srt })
    expect reply.status() == 201 and reply.text_at("report.outcome") == "repaired"
    expect reply.json_at("report") == submit(ann, SentFile { subtitles }).json_at("report")
  })
}

test "only a file that's sent as WebVTT is judged as WebVTT" with scenarios {
  with_server(() => {
    ann = translator("ann", broadcast)
    block = "00:01.000 --> 00:09.000\n<c.yellow>Tom &amp; Jerry walked back to the old bridge.</c>"
    expect submit(ann, SentFile { vtt: "WEBVTT\n\n{block}" }).text_at("report.outcome") == "passed"
    expect submit(ann, SentFile { srt: block }).text_at("report.subtitles.0.text")
      == "<c.yellow>Tom &amp; Jerry walked\nback to the old bridge.</c>"
  })
}

test "a problem has its subtitle's start as the download writes it" with scenarios {
  with_server(() => {
    ann = translator("ann", broadcast)
    text = "00:01,000 --> 00:03,000\nHi.\n\n0:00:04.001 --> 00:09,000"
      + "\n{"m".repeat(43)}\n\n"
      + "1\n01:00:00,000 --> 01:00:00,500\nMuch too fast to be read in the time\n"
    reply = submit(ann, SentFile { srt: text, frame_rate: 23.976 })
    expect reply.json_at("report.problems.0")
      == `{"index":1,"faults":["line_too_long"],"time":"0:00:04.001"}`
    expect reply.json_at("report.problems.1")
      == `{"index":2,"faults":["too_fast"],"time":"00:59:59,516"}`
    expect json.decode<Subtitle>(reply.json_at("report.repairs.0.before")).span()
      == Span { start: 86_314, end: 86_326 }
    expect json.decode<Subtitle>(reply.json_at("report.subtitles.2")).span()
      == Span { start: 86_302, end: 86_338 }
    expect ann.get(file_path(reply)).body == reply.body
  })
}

// Refusals

test "a file that makes no sense is refused, and the reply says why" with scenarios {
  (field, value, reason) = each(
    ("subtitles", `[{"start":0,"end":60.5,"text":"Hi"}]`, "subtitles[0].end"),
    ("subtitles", `[{"start":-1,"end":60,"text":"Hi"}]`, "subtitles[0].start"),
    (
      "subtitles",
      `[{"start":0,"end":60,"text":"Hi"},{"start":200,"end":200,"text":"Ho"}]`,
      "must end after it starts",
    ),
    (
      "subtitles",
      `[{"start":300,"end":360,"text":"Hi"},{"start":200,"end":208,"text":"Ho"}]`,
      "out_of_order",
    ),
    ("frame_rate", "0", "frame_rate"),
    ("language", `"fr"`, "has no style yet"),
    ("language", `"en-GB"`, "has no style yet"),
    ("max_shift_frames", "6", "more than the language's style allows"),
  )

  with_server(() => {
    ann = translator("ann")
    reply = ann.post("/files", with_raw_field(film, field, value))
    expect reply.status() == 400 and reply.contains(reason)
    expect ann.get("/files").int_at("files.size") == 0
  })
}

test "a request needs exactly one of subtitles, srt and vtt" with scenarios {
  with_server(() => {
    ann = translator("ann", broadcast)
    for reply in [
      submit(ann, SentFile {}),
      ann.post("/files", with_raw_field(SentFile {}, "srt", "null")),
      submit(ann, SentFile { srt: "", subtitles: [] }),
      submit(ann, SentFile { vtt: "WEBVTT", subtitles: [] }),
      submit(ann, SentFile { srt: "", vtt: "WEBVTT" }),
    ] {
      expect reply.status() == 400 and reply.text_at("error") == "bad_request"
    }
  })
}

test "a bad file is refused with its line, and nothing is stored" with scenarios {
  with_server(() => {
    ann = translator("ann", broadcast)
    for (sent, line) in [
      (
        SentFile {
          srt: "1\n00:00:01,000 --> 00:00:02,000\nHi.\n2\n00:00:03,000 --> 00:00:04,000\nYes.",
        },
        5,
      ),
      (SentFile { srt: "1\n00:00:61,000 --> 00:01:02,000\nHi." }, 2),
      (SentFile { srt: "1\n00:00:01,000 --> 00:00:01,010\nHi." }, 2),
      (
        SentFile {
          vtt: "1\n00:00:01,000 --> 00:00:02,015\nHi.\n\n2\n00:00:01,900 --> 00:00:04,000\nYes.\n",
        },
        1,
      ),
      (SentFile { srt: "Hello\n" }, 1),
      (SentFile { srt: "\n".repeat(12_344) + "Hello" }, 12_345),
    ] {
      reply = submit(ann, sent)
      expect reply.status() == 400 and reply.text_at("error") == "bad_file"
      expect reply.text_at("message").starts_with("line {line}: ")
    }

    expect ann.get("/files").int_at("files.size") == 0
  })
}

test "a file that has lost letters is refused, and passes with its real ones" with scenarios {
  srt = "1\n00:00:04,000 --> 00:00:08,000\nDéjà vu, garçon.\n"
  garbled = "D\u{fffd}j\u{fffd} vu, gar\u{fffd}on."
  with_server(() => {
    ann = translator("ann", broadcast)
    whole = submit(ann, SentFile { srt })
    expect whole.text_at("report.outcome") == "passed"
    expect ann.get(download_path(whole)).body == srt

    listed = ann.get("/files").body
    for sent in [
      SentFile { srt: srt.replace("Déjà vu, garçon.", garbled) },
      SentFile { vtt: "WEBVTT\n\nNOTE {garbled}\n\n{srt}" },
    ] {
      reply = submit(ann, sent)
      expect reply.status() == 400 and reply.text_at("error") == "bad_file"
      message = reply.text_at("message")
      expect message.starts_with("line 3: ") and message.contains("UTF-8")
      expect ann.get("/files").body == listed
    }

    as_list = submit(ann, SentFile { ..film, subtitles: [opening, shown(200, 208, garbled)] })
    expect as_list.text_at("report.subtitles.1.text") == garbled
  })
}

// Stored files

test "a report stays the same after a crash and a change of style" with scenarios {
  with_server(() => {
    ann = translator("ann")
    reply = submit(ann, film)
    expect put_style(logged_in("boss"), "en", lenient).status() == 200
    kill()
    start([])
    expect ann.get(file_path(reply)).body == reply.body
    expect submit(ann, film).text_at("report.outcome") == "repaired"
  })
}

test "files are listed newest first, a page at a time" with scenarios {
  with_server(() => {
    ann = translator("ann")
    for title in ["One", "Two"] { _ = submit(ann, SentFile { ..film, title }) }
    page = ann.get("/files?limit=1")
    expect page.text_at("files.0.title") == "Two"
    expect ann.get("/files?from={page.text_at("next")}").text_at("files.0.title") == "One"
  })
}

test "a file that's submitted while the style changes shows the style that was used"
    with scenarios {
  with_server(() => {
    (ann, admin) = (translator("ann"), logged_in("boss"))
    replies = simulate(only: [], () => tasks.map_index(3, i => {
      if i == 0 { return put_style(admin, "en", lenient) }

      submit(ann, film)
    }))

    for reply in replies[1..] {
      is_lenient = reply.int_at("style.max_characters_per_second") == 30
      expect is_lenient == (reply.text_at("report.outcome") == "repaired")
    }
  })
}

test "when two requests delete the same file, only one succeeds" with scenarios {
  with_server(() => {
    ann = translator("ann")
    id = submit(ann, film).text_at("id")
    statuses = simulate(only: [], () => tasks.map_index(2, _ => ann.delete("/files/{id}").status()))
    expect statuses.has(204) and statuses.has(404)
    expect ann.get("/files/{id}").status() == 404
  })
}
