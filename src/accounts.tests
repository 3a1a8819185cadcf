import json
import server/scenarios { anonymous, count_files_containing, day, kill, start, wait }
import ./clients { file_path, film, logged_in, SentFile, put_style, sign_up, submit, translator }
import ./main { with_server }
import ./samples { english }

test "an old session needs the password to delete the account" with scenarios {
  with_server(() => {
    ann = sign_up("ann")
    wait(day)
    expect ann.delete("/me").status() == 403
    expect ann.call("DELETE", "/me", `{"password":"ann password"}`).status() == 204
  })
}

test "closing an account deletes its files, and leaves its styles" with scenarios {
  with_server(() => {
    (admin, lea, ann) = (logged_in("boss"), sign_up("lea"), sign_up("ann"))
    expect admin.put("/leads/en/lea", "").status() == 204
    expect put_style(lea, "en", english).status() == 200
    kept = submit(ann, SentFile { ..film, title: "Ann's secret" })
    for _ in 0..7 {
      expect submit(lea, SentFile { ..film, title: "Lea's secret" }).status() == 201
    }

    expect count_files_containing("Lea's secret") > 0

    expect lea.delete("/me").status() == 204
    wait(day)
    expect count_files_containing("Lea's secret") == 0
    expect count_files_containing("Ann's secret") > 0
    expect ann.get(file_path(kept)).body == kept.body
    expect ann.get("/languages/en").body == json.encode(english)
  })
}

test "once the last admin has left, only a restart with a new name adds another" with scenarios {
  with_server(() => {
    ann = translator("ann")
    expect logged_in("boss").delete("/me").status() == 204
    for name in ["boss", "ann", "chief"] {
      kill()
      start(["ADMIN_NAME={name}", "ADMIN_PASSWORD={name} password"])
    }

    expect anonymous().post("/login", "name=boss&password=boss+password", :form).status() == 401
    expect ann.get("/leads").status() == 403
    expect logged_in("chief").get("/leads").status() == 200
    expect ann.get("/languages/en").body == json.encode(english)
  })
}
