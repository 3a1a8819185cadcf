// Repeating a submission under one idempotency-key, through the whole server.
import tasks
import server/scenarios { Reply, TestClient }
import ./clients { file_path, film, logged_in, SentFile, put_style, sign_up, submit, translator }
import ./drawn_files { DrawnFile }
import ./main { with_server }
import ./samples { english }
import ./style { Style }

fn submit_once(client: TestClient, i: Int) -> Reply {
  submit(client.with_header("idempotency-key", "key-{i}"), film)
}

test "whatever fails, an acknowledged file is kept and a retry doesn't save it twice"
    with scenarios {
  with_server(() => {
    ann = translator("ann")
    replies = simulate(() => tasks.map_index(2, i => submit_once(ann, i)))
    for reply in replies {
      if reply.end is :status(201) { expect ann.get(file_path(reply)).body == reply.body }
    }

    retries = tasks.map_index(2, i => submit_once(ann, i))
    expect retries.all(reply => reply.status() == 201)
    expect ann.get("/files").int_at("files.size") == 2
  })
}

test "a retry of a saved file isn't refused when the style's distance has shrunk" with scenarios {
  with_server(() => {
    ann = translator("ann").with_header("idempotency-key", "key")
    sent = SentFile { ..film, max_shift_frames: 5 }
    first = submit(ann, sent)
    narrower = Style { ..english, max_shift_frames: 2 }
    expect put_style(logged_in("boss"), "en", narrower).status() == 200
    expect submit(ann, sent).body == first.body
  })
}

test "a retry gets the first reply, whatever the style has become" (file: DrawnFile, later: Style)
    with scenarios {
  with_server(() => {
    (admin, ann) = (logged_in("boss"), sign_up("ann").with_header("idempotency-key", "key"))
    sent = file.sent()
    expect put_style(admin, sent.language, Style { ..english, max_shift_frames: 8 }).status() == 200
    first = submit(ann, sent)
    expect put_style(admin, sent.language, later).status() == 200

    retry = submit(ann, sent)
    expect retry.status() == 201 and retry.body == first.body
    expect ann.get("/files").int_at("files.size") == 1
  })
}

test "a retry of a deleted file gets the first reply, and saves nothing" with scenarios {
  with_server(() => {
    ann = translator("ann")
    first = submit_once(ann, 0)
    expect ann.delete(file_path(first)).status() == 204

    retry = submit_once(ann, 0)
    expect retry.status() == 201 and retry.body == first.body
    expect ann.get(file_path(retry)).status() == 404
    expect ann.get("/files").int_at("files.size") == 0
  })
}
