// Downloading a repaired SRT or WebVTT file, through the whole server.
import json
import tasks
import server/scenarios { anonymous, count_files_containing, day, kill, start, wait }
import ./clients {
  download_path, file_path, film, logged_in, SentFile, put_style, sign_up, station_srt, submit,
  translator,
}
import ./main { with_server }
import ./samples { broadcast, english, snapping }
import ./subtitles { Span, Subtitle }

test "a download is the repaired file, whatever the outcome" with scenarios {
  passing =
    "\u{feff}7\r\n00:00:01,019 --> 00:00:03,020 X1:40\r\n<i>Hello</i>\r\nthere.\r\n \r\n\r\n"
      + "9\r\n0:00:04.000 --> 0:00:05.000\r\nBye."
  rushed = "WEBVTT\n\n00:01.000 --> 00:01.040\nBeaucoup trop pressé pour être lu\n"
  with_server(() => {
    ann = translator("ann", broadcast)
    first = submit(ann, SentFile { srt: passing })
    expect first.text_at("report.outcome") == "passed"
    srt = ann.get(download_path(first))
    expect srt.status() == 200 and srt.body == passing
    expect srt.header("content-type") == "application/x-subrip; charset=utf-8"

    second = submit(ann, SentFile { vtt: rushed })
    expect second.text_at("report.outcome") == "needs_a_person"
    vtt = ann.get(download_path(second))
    expect vtt.body == rushed.replace("00:01.000 --> 00:01.040", "00:00:00.520 --> 00:00:01.520")
    expect vtt.header("content-type") == "text/vtt; charset=utf-8"
  })
}

test "a download and a problem's time go by the snapped times" with scenarios {
  srt = "1\n00:00:04,085 --> 00:00:08,010\n"
    + "- Are you coming with us to the station tonight?\n- No.\n"
  sent = SentFile { srt, cuts: [100] }
  with_server(() => {
    ann = translator("ann", broadcast)
    earlier = submit(ann, sent)
    expect put_style(logged_in("boss"), "en", snapping).status() == 200

    reply = submit(ann, sent)
    expect reply.int_at("style.snap_frames") == 3
    expect json.decode<Subtitle>(reply.json_at("report.subtitles.0")).span()
      == Span { start: 100, end: 200 }
    expect reply.json_at("report.problems")
      == `[{"index":0,"faults":["line_too_long"],"time":"00:00:04,000"}]`
    expect ann.get(download_path(reply)).body == srt.replace("04,085", "04,000")

    // A translator's own distance limits a snap too.
    held = submit(ann, SentFile { ..sent, max_shift_frames: 1 })
    expect ann.get(download_path(held)).body == srt

    // A file from before the style had snaps is as it was.
    expect earlier.int_at("style.snap_frames") == 0
    expect ann.get(file_path(earlier)).body == earlier.body
    expect ann.get(download_path(earlier)).body == srt
  })
}

test "a download passes when it's sent again, and outlasts a change of style and a crash"
    with scenarios {
  with_server(() => {
    ann = translator("ann", broadcast)
    first = submit(ann, SentFile { srt: station_srt })
    repaired = station_srt.replace("way ", "way\r\n").replace("05,010 -->", "05,080 -->")
    expect ann.get(download_path(first)).body == repaired

    second = submit(ann, SentFile { srt: repaired })
    expect second.text_at("report.outcome") == "passed"
    expect second.json_at("report.subtitles") == first.json_at("report.subtitles")

    expect put_style(logged_in("boss"), "en", english).status() == 200
    kill()
    start([])
    expect ann.get(download_path(first)).body == repaired
  })
}

test "a download is its translator's alone, and is erased with the file" with scenarios {
  with_server(() => {
    ann = translator("ann", broadcast)
    reply = submit(ann, SentFile { vtt: "WEBVTT\n\nNOTE Ann's secret" })
    path = download_path(reply)
    expect sign_up("bo").get(path).status() == 404 and logged_in("boss").get(path).status() == 404
    expect anonymous().get(path).status() == 401
    expect count_files_containing("Ann's secret") > 0

    expect ann.delete(file_path(reply)).status() == 204
    expect ann.get(path).status() == 404
    wait(day)
    expect count_files_containing("Ann's secret") == 0
  })
}

test "a download that races with its deletion is whole, or isn't found" with scenarios {
  with_server(() => {
    ann = translator("ann", broadcast)
    file = submit(ann, SentFile { srt: station_srt })
    whole = ann.get(download_path(file)).body
    replies = simulate(only: [], () => tasks.map_index(3, i => {
      if i == 0 { ann.delete(file_path(file)) } else { ann.get(download_path(file)) }
    }))

    expect replies[0].status() == 204
    expect replies[1..].all(reply => reply.status() == 404 or reply.body == whole)
  })
}

test "a file that was sent as a list has no download, and only its translator is told"
    with scenarios {
  with_server(() => {
    ann = translator("ann")
    path = download_path(submit(ann, film))
    refusal = ann.get(path)
    expect refusal.status() == 409 and refusal.text_at("error") == "no_source"
    expect sign_up("bo").get(path).status() == 404 and logged_in("boss").get(path).status() == 404
  })
}
