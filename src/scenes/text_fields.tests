// What a name, a reference, a reason or grounds may say.
import json
import server/scenarios
import ../main { with_server }
import ./clinic {
  add_client, admin, award_body, dispute_body, enter_notice, notice_body, samples_of,
}

with main

// ## A client's name

test "a client's name with a NUL in it gets a 400 that names the field" {
  with_server(() => {
    reply = admin().post("/clients", `{"name":"a\u0000b"}`)
    expect reply.status() == 400 and reply.text_at("field") == "name"
  })
}

test "a client's name needs a letter or a digit that can be seen" {
  with_server(() => {
    reply = admin().post("/clients", `{"name":"\u200b"}`)
    expect reply.status() == 400 and reply.text_at("field") == "name"
    for name in ["7", "\u{674e}"] {
      expect admin().get(add_client(admin(), name)).text_at("name") == name
    }

    expect admin().get("/clients").int_at("items.size") == 2
  })
}

// ## Every text field

// Returns the client's path and the notice's id.
fn add_client_with_fee() -> (Text, Int) {
  client = add_client(admin())
  (client, enter_notice(client, "N-0", "2025-01", "1", `[{"reason":"Fee","amount":1}]`))
}

// Each text that a caller may enter, as its route, its field and a body that has `text` there.
fn text_fields(client: Str, notice_id: Int, text: Str) -> List<(Text, Text, Text)> {
  (notices, fee) = ("{client}/notices", `{"reason":"Fee","amount":1}`)
  deduction = json.object().text("reason", text).put("amount", 1).finish()
  [
    ("/accounts", "name", json.object().text("name", text).text("role", "caseworker").finish()),
    ("/clients", "name", json.object().text("name", text).finish()),
    ("{client}/awards", "reference", award_body("2025-01", "800", reference: text)),
    (notices, "reference", notice_body(text, "2025-01", "1")),
    (notices, "deductions[0].reason", notice_body("N-1", "2025-01", "1", "[{deduction}]")),
    (notices, "deductions[1].reason", notice_body("N-2", "2025-01", "1", "[{fee},{deduction}]")),
    ("{client}/disputes", "grounds", dispute_body(notice_id, 0, "1", text)),
  ]
}

test "any text is saved as it's sent, or refused by its field if it has a NUL, with no database error" {
  set_time_limit(120s)
  c = each(samples_of("Control") + ['\u{1}', '\n', '\\', '\u{fffe}', '\u{10ffff}'])
  with_server(() => {
    since = scenarios.checkpoint()
    for text in ["{c}a", "a{c}u0000", "a{c}"] {
      (rosa, notice_id) = add_client_with_fee()
      for (path, field, body) in text_fields(rosa, notice_id, text) {
        listed = admin().get(path).body
        reply = admin().post(path, body)
        if Int(c) == 0 {
          expect reply.status() == 400 and reply.text_at("field") == field
          expect admin().get(path).body == listed
        } else {
          expect reply.status() == 201
          expect admin().get(path).body.count(json.quote(text))
            == listed.count(json.quote(text)) + 1
        }
      }
    }

    expect not since.was_logged("postgres") and not since.was_logged("database")
  })
}

test "any text without a visible letter or digit is refused by its field, and nothing is saved" {
  set_time_limit(120s)
  kinds = ["Cf", "Mn", "Me", "P", "S", "Z", "Co", "Cn", "Default_Ignorable_Code_Point"]
  texts = [
    "",
    " ",
    "-",
    "\u{200b}",
    "\u{1f}",
    "\u{3164}",
    "\u{2800}",
    "\u{13441}",
    "(?) \u{301}\u{feff}",
  ] + kinds.map(kind => "{samples_of(kind)[0]}")

  with_server(() => {
    (rosa, notice_id) = add_client_with_fee()
    for text in texts {
      for (path, field, body) in text_fields(rosa, notice_id, text) {
        listed = admin().get(path).body
        reply = admin().post(path, body)
        expect (path, text, reply.status()) == (path, text, 400)
        expect reply.text_at("field") == field and reply.contains("visible letter or digit")
        expect admin().get(path).body == listed
      }
    }
  })
}

test "one letter or digit in any script is enough for any text, which may have 200 characters" {
  c = each('7', '\u{674e}', '\u{661}', '\u{915}')
  with_server(() => {
    text = "\u{200b}-{c}" + " ".repeat(197)
    (rosa, notice_id) = add_client_with_fee()
    for (path, field, body) in text_fields(rosa, notice_id, "{text}.") {
      too_long = admin().post(path, body)
      expect too_long.text_at("field") == field and too_long.contains("1 to 200 characters")
    }

    for (path, _, body) in text_fields(rosa, notice_id, text) {
      expect admin().post(path, body).status() == 201
      expect admin().get(path).body.contains(json.quote(text))
    }
  })
}
