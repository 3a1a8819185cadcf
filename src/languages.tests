import json
import server/scenarios { anonymous }
import ./clients { logged_in, put_style, sign_up, with_raw_field }
import ./main { with_server }
import ./samples { english }
import ./style { Style }

test "an admin stores a style, and a translator can't" with scenarios {
  with_server(() => {
    expect put_style(logged_in("boss"), "en", english).int_at("max_line_length") == 20
    expect put_style(sign_up("ann"), "en", english).status() == 403
    expect put_style(anonymous(), "en", english).status() == 401
  })
}

test "a lead keeps their own language's style, until they're dismissed" with scenarios {
  with_server(() => {
    (admin, lea, ann) = (logged_in("boss"), sign_up("lea"), sign_up("ann"))
    expect lea.put("/leads/pt-BR/lea", "").status() == 403
    expect admin.put("/leads/pt-BR/nobody", "").status() == 404
    expect admin.put("/leads/pt-BR/lea", "").status() == 204
    expect admin.get("/leads").text_at("leads.0.name") == "lea"

    expect put_style(lea, "PT-br", english).status() == 200
    expect put_style(lea, "fr", english).status() == 403
    expect ann.get("/languages").json_at("languages") == `["pt-br"]`
    expect ann.get("/languages/pt-BR").body == json.encode(english)
    expect ann.get("/languages/fr").status() == 404

    expect admin.delete("/leads/pt-BR/lea").status() == 204
    expect admin.delete("/leads/pt-BR/lea").status() == 404
    expect put_style(lea, "pt-BR", english).status() == 403
  })
}

test "someone who takes the name of a lead who has left isn't a lead" with scenarios {
  with_server(() => {
    (admin, lea) = (logged_in("boss"), sign_up("lea"))
    expect admin.put("/leads/en/lea", "").status() == 204
    expect lea.delete("/me").status() == 204
    expect admin.get("/leads").int_at("leads.size") == 0
    expect put_style(sign_up("lea"), "en", english).status() == 403
  })
}

test "a style that makes no sense is refused, and the reply names the field" with scenarios {
  (field, value, named) = each(
    ("max_characters_per_second", "0", "max_characters_per_second"),
    ("min_gap_frames", "-1", "min_gap_frames"),
    ("max_shift_frames", "1.5", "max_shift_frames"),
    ("no_break_after", `["a","of the"]`, "no_break_after[1]"),
  )

  with_server(() => {
    reply = logged_in("boss").put("/languages/en", with_raw_field(english, field, value))
    expect reply.status() == 400 and reply.text_at("field") == named
  })
}

test "snap_frames is 0 unless it's given, and a bad one leaves the style as it was" with scenarios {
  with_server(() => {
    admin = logged_in("boss")
    left_out = with_raw_field(english, "snap_frames", none)
    expect not left_out.contains("snap_frames")
    expect admin.put("/languages/en", left_out).int_at("snap_frames") == 0

    widest = Style { ..english, snap_frames: 12 }
    expect put_style(admin, "en", widest).int_at("snap_frames") == 12
    for bad in ["13", "-1", "1.5", "null", `"3"`] {
      reply = admin.put("/languages/en", with_raw_field(widest, "snap_frames", bad))
      expect reply.status() == 400 and reply.text_at("field") == "snap_frames"
      expect admin.get("/languages/en").body == json.encode(widest)
    }
  })
}
