// The clients, requests and sample files that the server's tests share.
import json
import server/scenarios { anonymous, as_user, Reply, TestClient }
import ./samples { english, shown }
import ./style { Style }
import ./subtitles { FrameRate, Subtitle }

pub fn sign_up(name: Str) -> TestClient {
  as_user(name).with_login(anonymous().post("/join", "name={name}&password={name}+password", :form))
}

pub fn logged_in(name: Str) -> TestClient {
  as_user(name)
    .with_login(anonymous().post("/login", "name={name}&password={name}+password", :form))
}

pub fn put_style(client: TestClient, language: Str, style: Style) -> Reply {
  client.put("/languages/{language}", json.encode(style))
}

// Signs up a translator, and gives English this style.
pub fn translator(name: Str, style: Style = english) -> TestClient {
  _ = put_style(logged_in("boss"), "en", style)
  sign_up(name)
}

pub data SentFile is json.Json {
  title: Text = "Film",
  language: Text = "en",
  frame_rate: FrameRate = 25,
  cuts: List<Int> = [],
  subtitles: List<Subtitle>? = none,
  srt: Text? = none,
  vtt: Text? = none,
  max_shift_frames: Int? = none,
}

pub fn submit(client: TestClient, file: SentFile) -> Reply {
  client.post("/files", json.encode(file))
}

// These take the reply to a submission.
pub fn file_path(reply: Reply) -> Text { "/files/{reply.text_at("id")}" }
pub fn download_path(reply: Reply) -> Text { "{file_path(reply)}/download" }

// For a body that its type can't hold. Sets one field to any JSON, or with none, leaves it out.
pub fn with_raw_field<T: json.Json>(body: T, name: Str, value: Str?) -> Text {
  var fields = json.decode<Map<Text, json.RawJson>>(json.encode(body))
  match value {
    some(raw) => fields[name] = json.decode<json.RawJson>(raw)
    none => _ = fields.swap_remove(name)
  }

  json.encode(fields)
}

// In English, the film's opening can be repaired, and its closing stays too fast.
pub const opening = shown(0, 60, "We walked to the old station")
pub const closing = shown(200, 208, "Ten a side")

pub const film = SentFile {
  language: "EN",
  frame_rate: 23.976,
  cuts: [2],
  subtitles: [opening, closing],
}

// Under this style, unlike English's own, the film can be wholly repaired.
pub const lenient = Style { ..english, max_characters_per_second: 30 }

pub const station_srt = "1\r\n00:00:01,010 --> 00:00:05,010\r\n"
  + "We walked all the way back to the old station.\r\n\r\n"
  + "2\r\n00:00:05,010 --> 00:00:07,010\r\nYes.\r\n"
