// Entering and voiding payment notices.
import ../main { with_server }
import ./clinic {
  add_awarded_client, add_caseworker, add_client, admin, enter_award, enter_notice, expect_clash,
  notice_body, outstanding, post_notice, race_entries, refusal, samples_of,
}

with main

// ## Entering and voiding

test "a notice is listed as it was entered, for that client alone" {
  with_server(() => {
    (ann, bo) = (add_caseworker("ann"), add_caseworker("bo"))
    (rosa, sam) = (add_client(ann), add_client(ann, "Sam Okoro"))
    deductions = `[{"reason":"Premium","amount":50.00,"months":"2025-02"}]`
    body = notice_body("N-1", "2025-01/2025-03", "2000.1", deductions)
    expect ann.post("{rosa}/notices", body).status() == 201
    expect bo.post("{rosa}/notices", body).status() == 404

    listed = ann.get("{rosa}/notices")
    expect listed.text_at("items.0.months") == "2025-01/2025-03"
    expect listed.json_at("items.0.paid") == "2000.10"
    expect listed.json_at("items.0.deductions") == deductions
    expect ann.get("{sam}/notices").int_at("items.size") == 0
    expect bo.get("{rosa}/notices").status() == 404
  })
}

test "a notice that can't be right is refused" {
  with_server(() => {
    rosa = add_client(admin())
    for body in [
      notice_body("N-1", "2025-01", "-1"),
      notice_body(" ", "2025-01", "1"),
      notice_body("N-1", "2025-01", "1", issued_on: "2027-03-02"),
      notice_body("N-1", "2025-01", "1", `[{"reason":"Fee","amount":-1}]`),
      notice_body(
        "N-1",
        "2025-01",
        "1",
        `[{"reason":"Fee","amount":1,"months":"2025-01/2025-02"}]`,
      ),
    ] {
      expect admin().post("{rosa}/notices", body).status() == 400
    }
  })
}

// test/largest_file.py has the quota's place in that order.
test "a notice's refusals come in order: its date, its deductions and then its reference" {
  with_server(() => {
    rosa = add_awarded_client(admin())
    id = enter_notice(rosa, "N-1", "2025-01/2025-03", "1000")
    outside = `[{"reason":"Fee","amount":10,"months":"2025-04"}]`
    postdated = notice_body("n1", "2025-01/2025-03", "1000", outside, issued_on: "2099-01-01")
    expect refusal(admin().post("{rosa}/notices", postdated)) == "400 impossible_date"
    expect refusal(post_notice(rosa, "n1", "2025-01/2025-03", "1000", outside))
      == "400 deduction_outside_notice"
    expect_clash(post_notice(rosa, "n1", "2025-01/2025-03", "1000"), :duplicate_notice, id)
    expect outstanding(rosa) == "1400.00"
  })
}

fn fees_of_ten(count: Int) -> Text {
  "[{List.filled(count, `{"reason":"Fee","amount":10}`).join(",")}]"
}

test "a notice may have 12 deductions" {
  with_server(() => {
    rosa = add_awarded_client(admin())
    refused = post_notice(rosa, "N-1", "2025-01/2025-03", "1000", fees_of_ten(13))
    expect refused.status() == 400 and refused.text_at("field") == "deductions"
    _ = enter_notice(rosa, "N-1", "2025-01/2025-03", "1000", fees_of_ten(12))
    expect outstanding(rosa) == "1280.00"
  })
}

test "a voided notice stays on file, counts for nothing, and can be entered again" {
  with_server(() => {
    ann = add_caseworker("ann")
    (rosa, sam) = (add_client(ann), add_client(ann, "Sam Okoro"))
    _ = enter_award(rosa, "2025-01", "800")
    id = enter_notice(rosa, "N-1", "2025-01", "700")
    expect ann.post("{sam}/notices/{id}/void", "").status() == 404
    expect outstanding(rosa) == "100.00"

    expect ann.post("{rosa}/notices/{id}/void", "").status() == 204
    expect admin().post("{rosa}/notices/{id}/void", "").status() == 404
    expect outstanding(rosa) == "800.00"
    expect ann.get("{rosa}/notices").int_at("items.0.voided_by") == 2

    _ = enter_notice(rosa, "N-1", "2025-01", "70")
    expect outstanding(rosa) == "730.00"
  })
}

// ## A notice that is entered twice

test "a notice is entered once, even by two people at once and however it's typed" {
  with_server(() => {
    users = [add_caseworker("ann"), admin()]
    (rosa, sam) = (add_client(users[0]), add_client(users[0], "Sam Okoro"))
    body = notice_body("N-1", "2025-01", "800")
    (id, refused) = race_entries(i => users[i].post("{rosa}/notices", body))
    expect_clash(refused, :duplicate_notice, id)
    expect post_notice(rosa, " n-1 ", "2025-02", "5").status() == 409
    expect admin().post("{sam}/notices", body).status() == 201
  })
}

test "a notice is entered once by two people at once, who spell its reference differently" {
  other = each("n-1", "N\u{2011}1", "N - 1\u{1f}")
  with_server(() => {
    (rosa, spellings) = (add_client(admin()), ["N-1", other])
    (id, refused) = race_entries(i => post_notice(rosa, spellings[i], "2025-01/2025-03", "1"))
    expect_clash(refused, :duplicate_notice, id)
  })
}

test "a notice counts once, though its reference was typed one time and pasted another" {
  with_server(() => {
    rosa = add_client(admin())
    _ = enter_award(rosa, "2025-01", "800")
    _ = enter_notice(rosa, "Ref N-1", "2025-01", "400")

    // It has a no-break space, a no-break hyphen and a space of no width.
    expect post_notice(rosa, "Ref\u{a0}N\u{2011}1\u{200b}", "2025-01", "400").status() == 409
    expect outstanding(rosa) == "400.00"
  })
}

test "a notice counts once, whatever comes with its reference's letters and digits" {
  with_server(() => {
    rosa = add_awarded_client(admin())
    id = enter_notice(rosa, "N-1", "2025-01/2025-03", "1000")
    for pasted in [
      "N-1\u{1f}",
      "N-1\u{7f}",
      "N-1\u{fff9}",
      "N-1\u{2800}",
      "N-1\u{fffc}",
      "N-1\u{3164}",
      "N-1\u{fe0f}",
      "N\u{ad}1",
      "N\u{2043}1",
      "N - 1",
      "n1",
    ] {
      expect_clash(post_notice(rosa, pasted, "2025-01/2025-03", "1000"), :duplicate_notice, id)
    }

    expect outstanding(rosa) == "1400.00"

    expect admin().post("{rosa}/notices/{id}/void", "").status() == 204
    expect post_notice(rosa, "N - 1", "2025-01/2025-03", "1000").status() == 201
    expect admin().get("{rosa}/notices").text_at("items.1.reference") == "N - 1"
  })
}

test "a letter or an accent makes another notice, and punctuation doesn't" {
  with_server(() => {
    rosa = add_awarded_client(admin())
    for (reference, status) in [
      ("O'Neil 1", 201),
      ("O\u{2019}Neil 1", 409),
      ("1-23", 201),
      ("12-3", 409),
      ("12-3 b", 201),
      ("A-1", 201),
      ("\u{410}-1", 201),  // That's a Cyrillic A.
      ("\u{c1}-1", 201),
      ("A\u{301}-1", 409),
      ("\u{915}\u{93f}-1", 201),  // These two differ in a Hindi vowel sign.
      ("\u{915}\u{940}-1", 201),
    ] {
      reply = post_notice(rosa, reference, "2025-01/2025-03", "100")
      expect (reference, reply.status()) == (reference, status)
    }

    expect outstanding(rosa) == "1600.00"
  })
}

test "references that read the same are one notice, whichever comes first, and others are two" {
  set_time_limit(120s)
  spellings = samples_of("White_Space").map(c => "file{c}{c}N-1")
    + samples_of("Default_Ignorable_Code_Point").map(c => "{c} fi{c}le N-1")
    + samples_of("Dash_Punctuation").map(c => "file N{c}1")
    + ["file N\u{2212}1", "\u{fb01}le N-1", "FILE \u{ff2e}-\u{ff11}", "file N1", "file N 1"]

  with_server(() => {
    rosa = add_client(admin())
    for reference in ["file N-1", "file N-11", "file N-1 a", "filé N-1"] {
      expect post_notice(rosa, reference, "2025-01", "1").status() == 201
    }

    for spelling in spellings {
      sam = add_client(admin(), "Sam Okoro")
      expect post_notice(rosa, spelling, "2025-01", "1").status() == 409
      expect post_notice(sam, spelling, "2025-01", "1").status() == 201
      expect post_notice(sam, "file N-1", "2025-01", "1").status() == 409
    }
  })
}

test "a reference that only the database's key would refuse gets the same refusal" {
  with_server(() => {
    rosa = add_client(admin())
    id = enter_notice(rosa, "\u{1fb3}\u{ff9e}", "2025-01/2025-03", "1")
    expect_clash(
      post_notice(rosa, "\u{3b1}\u{3b9}\u{ff9e}", "2025-01/2025-03", "1"),
      :duplicate_notice,
      id,
    )
  })
}
