// These tests try every route. Those for one subject are in accounts.tests, languages.tests,
// files.tests, downloads.tests and retries.tests.
import server/access_test { Customer }
import server/request_search
import server/scenarios { anonymous }
import server/two_worlds
import ./clients {
  closing, film, logged_in, opening, SentFile, put_style, sign_up, submit, translator,
}
import ./samples { english }
import ./subtitles { Subtitle }

// Runs the real server on a simulated network, disk and clock.
pub fn with_server(scenario: fn()) {
  scenarios.run(main, settings: ["ADMIN_NAME=boss", "ADMIN_PASSWORD=boss password"], scenario)
}

test "nobody else can tell that Ann has a file" with scenarios {
  two_worlds.run(with_server, worlds => {
    (ann, bo) = (translator("ann"), translator("bo"))
    _ = worlds.secretly(
      owner: ann,
      outsiders: [bo, logged_in("boss"), anonymous()],
      () => submit(ann, film),
    )
  })
}

// A customer is one translator, who also leads English.
fn set_up_customer(name: Str) -> Customer {
  (owner, spare, admin) = (sign_up(name), logged_in(name), logged_in("boss"))
  _ = admin.put("/leads/en/{name}", "")
  _ = put_style(owner, "en", english)
  subtitles = [Subtitle { ..opening, text: "We walked to the old {name}" }, closing]
  _ = submit(owner, SentFile { ..film, title: name, subtitles })

  // This is the film's last subtitle. The access test would take new frames or words for ids.
  srt = "{name}\n00:08,000 --> 00:08,320\nTen a side"
  _ = submit(owner, SentFile { title: name, srt })
  _ = submit(owner, SentFile { title: name, vtt: "WEBVTT\n\n{srt}" })
  Customer {
    people: [owner],
    staff: [admin],
    staff_only: ["/leads/*"],
    leavers: [(spare, spare.new_request("POST", "/logout", ""))],
  }
}

test "each route keeps translators apart" with scenarios {
  set_time_limit(5m)
  access_test.run(with_server, set_up_customer, [:shared("/languages/*")])
}

test "no sequence of requests breaks a rule" (seed: request_search.Seed) with scenarios {
  request_search.run(with_server, seed, set_up_customer)
}
