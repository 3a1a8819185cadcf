// These tests run the real server on a simulated network, disk and clock.
import json
import server/access_test { Customer }
import server/request_search
import server/scenarios { TestClient, anonymous, as_user, day, wait }
import ./samples { english }

fn with_server(scenario: fn()) {
  scenarios.run(main, settings: ["ADMIN_NAME=boss", "ADMIN_PASSWORD=boss password"], scenario)
}

fn sign_up(name: Str) -> TestClient {
  as_user(name).with_login(anonymous().post("/join", "name={name}&password={name}+password", :form))
}

fn log_in(name: Str) -> TestClient {
  as_user(name)
    .with_login(anonymous().post("/login", "name={name}&password={name}+password", :form))
}

const english_json = json.encode(english)

test "an admin stores a style, and a translator can't" with scenarios {
  with_server(() => {
    expect log_in("boss").put("/languages/en", english_json).int_at("max_line_length") == 20
    expect sign_up("ann").put("/languages/en", english_json).status() == 403
    expect anonymous().put("/languages/en", english_json).status() == 401
  })
}

test "a lead keeps their own language's style, until they're dismissed" with scenarios {
  with_server(() => {
    (admin, lea, ann) = (log_in("boss"), sign_up("lea"), sign_up("ann"))
    expect lea.put("/leads/pt-BR/lea", "").status() == 403
    expect admin.put("/leads/pt-BR/nobody", "").status() == 404
    expect admin.put("/leads/pt-BR/lea", "").status() == 204
    expect admin.get("/leads").text_at("leads.0.name") == "lea"

    expect lea.put("/languages/PT-br", english_json).status() == 200
    expect lea.put("/languages/fr", english_json).status() == 403
    expect ann.get("/languages").json_at("languages") == `["pt-br"]`
    expect ann.get("/languages/pt-BR").body == english_json
    expect ann.get("/languages/fr").status() == 404

    expect admin.delete("/leads/pt-BR/lea").status() == 204
    expect admin.delete("/leads/pt-BR/lea").status() == 404
    expect lea.put("/languages/pt-BR", english_json).status() == 403
  })
}

test "someone who takes the name of a lead who has left isn't a lead" with scenarios {
  with_server(() => {
    (admin, lea) = (log_in("boss"), sign_up("lea"))
    expect admin.put("/leads/en/lea", "").status() == 204
    expect lea.delete("/me").status() == 204
    expect admin.get("/leads").int_at("leads.size") == 0
    expect sign_up("lea").put("/languages/en", english_json).status() == 403
  })
}

test "a style that makes no sense is refused, and the reply names the field" with scenarios {
  (good, bad, field) = each(
    (`second":12`, `second":0`, "max_characters_per_second"),
    (`gap_frames":2`, `gap_frames":-1`, "min_gap_frames"),
    (`shift_frames":5`, `shift_frames":1.5`, "max_shift_frames"),
    (`"the"`, `"of the"`, "no_break_after[1]"),
  )

  with_server(() => {
    reply = log_in("boss").put("/languages/en", english_json.replace(good, bad))
    expect reply.status() == 400 and reply.text_at("field") == field
  })
}

// A customer is one translator, who also leads English.
fn set_up_customer(name: Str) -> Customer {
  (owner, spare, admin) = (sign_up(name), log_in(name), log_in("boss"))
  _ = admin.put("/leads/en/{name}", "")
  _ = owner.put("/languages/en", english_json)
  Customer {
    people: [owner],
    staff: [admin],
    staff_only: ["/leads/*"],
    leavers: [(spare, spare.new_request("POST", "/logout", ""))],
  }
}

test "each route keeps translators apart" with scenarios {
  set_time_limit(5m)
  access_test.run(with_server, set_up_customer, [:shared("/languages/*")])
}

test "no sequence of requests breaks a rule" (seed: request_search.Seed) with scenarios {
  request_search.run(with_server, seed, set_up_customer)
}

test "an old session needs the password to delete the account" with scenarios {
  with_server(() => {
    ann = sign_up("ann")
    wait(day)
    expect ann.delete("/me").status() == 403
    expect ann.call("DELETE", "/me", `{"password":"ann password"}`).status() == 204
  })
}
