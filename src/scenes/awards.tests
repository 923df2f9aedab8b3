// Entering, revising and voiding awards.
import ../main { with_server }
import ./clinic {
  add_awarded_client, add_caseworker, add_client, admin, award_body, enter_award, enter_notice,
  expect_clash, month_lines, outstanding, periods_body, post_award, race_entries, refusal,
}

with main

// ## Entering

test "an award is listed as it was entered, for that client alone" {
  with_server(() => {
    (ann, bo) = (add_caseworker("ann"), add_caseworker("bo"))
    (rosa, sam) = (add_client(ann), add_client(ann, "Sam Okoro"))
    body = award_body("2025-01/2025-06", "812.5")
    expect ann.post("{rosa}/awards", body).status() == 201
    expect bo.post("{rosa}/awards", body).status() == 404

    listed = ann.get("{rosa}/awards")
    expect listed.int_at("items.size") == 1 and listed.int_at("items.0.entered_by") == 2
    expect listed.json_at("items.0.periods") == `[{"months":"2025-01/2025-06","monthly":812.50}]`
    expect ann.get("{sam}/awards").int_at("items.size") == 0
    expect bo.get("{rosa}/awards").status() == 404
  })
}

// Today is 2027-03-01.
test "an award that can't be right is refused" {
  with_server(() => {
    rosa = add_client(admin())
    for body in [
      award_body("2025-06/2025-01", "800"),
      award_body("2025-01", "-0.01"),
      award_body("2025-01", "800.001"),
      award_body("2025-01", "10000000.01"),
      award_body("2027-01/2027-04", "800"),
      award_body("2025-01", "800", decided_on: "2027-03-02"),
      award_body("2025-01", "800", decided_on: "0026-05-10"),
      periods_body([]),
      periods_body([("2025-01/2025-03", "1"), ("2025-03", "2")]),
    ] {
      expect admin().post("{rosa}/awards", body).status() == 400
    }

    latest = award_body("2027-01/2027-03", "10000000", decided_on: "2027-03-01")
    expect admin().post("{rosa}/awards", latest).status() == 201
  })
}

test "an award's refusals come in order: its date, its months, the quota and then a clash" {
  set_time_limit(120s)
  with_server(() => {
    rosa = add_awarded_client(admin())
    expect refusal(post_award(rosa, "2025-03/2099-01", "800", "2099-01-01"))
      == "400 impossible_date"
    expect refusal(post_award(rosa, "2025-03/2099-01", "800", "2025-09-01")) == "400 future_month"

    ids = List.filled_by(99, at => {
      enter_award(rosa, "2025-01/2025-03", "800", "2024-0{1 + at / 20}-{(1 + at % 20).zero_pad(2)}")
    })

    expect refusal(post_award(rosa, "2025-03/2099-01", "800", "2025-09-01")) == "400 future_month"
    expect refusal(post_award(rosa, "2025-01/2025-03", "800", "2025-09-01"))
      == "409 too_many_awards"
    expect admin().post("{rosa}/awards/{ids[0]}/void", "").status() == 204
    expect_clash(post_award(rosa, "2025-01/2025-03", "800", "2025-09-01"), :same_day_award, 1)
    expect outstanding(rosa) == "2400.00"
  })
}

test "an award may have 240 periods" {
  with_server(() => {
    rosa = add_awarded_client(admin())
    _ = enter_notice(rosa, "N-1", "2025-01/2025-03", "1120")
    expect outstanding(rosa) == "1280.00"

    months = List.filled_by(241, at => "{2000 + at / 12}-{(1 + at % 12).zero_pad(2)}")
    periods = months.map(month => (month[..], "1"))
    too_long = admin().post("{rosa}/awards", periods_body(periods, "2025-09-02"))
    expect too_long.status() == 400 and too_long.text_at("field") == "periods"
    expect admin().post("{rosa}/awards", periods_body(periods[..240], "2025-09-02")).status() == 201
    expect outstanding(rosa) == "1520.00"
  })
}

// ## Revising and voiding

test "a revision stands even if the decision that it revised is entered after it" {
  with_server(() => {
    rosa = add_client(admin())
    revision = enter_award(rosa, "2025-02", "0", decided_on: "2026-05-20")
    _ = enter_award(rosa, "2025-01/2025-03", "0.01")

    found = admin().get("{rosa}/statement")
    expect found.int_at("months.1.award_id") == revision
    expect month_lines(found) == [
      "2025-01 0.01 0.01 0.01 certainly_underpaid",
      "2025-02 0.00 0.00 0.00 settled",
      "2025-03 0.01 0.01 0.01 certainly_underpaid",
    ]
  })
}

test "voiding a revision brings back the award that it replaced" {
  with_server(() => {
    (rosa, sam) = (add_client(admin()), add_client(admin(), "Sam Okoro"))
    _ = enter_award(rosa, "2025-01/2025-02", "800")
    id = enter_award(rosa, "2025-02", "8500", decided_on: "2026-05-20")
    expect admin().post("{sam}/awards/{id}/void", "").status() == 404
    expect outstanding(rosa) == "9300.00"

    expect admin().post("{rosa}/awards/{id}/void", "").status() == 204
    expect outstanding(rosa) == "1600.00"
  })
}

// ## Awards of one day

test "entering an award again doesn't undo its revision" {
  with_server(() => {
    (rosa, sam) = (add_client(admin()), add_client(admin(), "Sam Okoro"))
    first = award_body("2025-01/2025-03", "800", decided_on: "2025-09-01")
    revision = award_body("2025-02", "950", decided_on: "2025-09-01", reference: "B-1")
    id = admin().post("{rosa}/awards", first).int_at("id")
    expect_clash(admin().post("{rosa}/awards", revision), :same_day_award, id)
    expect admin().get("{rosa}/awards").int_at("items.size") == 1 and outstanding(rosa) == "2400.00"

    later = award_body("2025-02", "950", decided_on: "2025-09-02", reference: "B-1")
    expect admin().post("{rosa}/awards", later).status() == 201
    expect_clash(admin().post("{rosa}/awards", first), :same_day_award, id)
    expect outstanding(rosa) == "2550.00"

    expect admin().post("{rosa}/awards/{id}/void", "").status() == 204
    expect admin().post("{rosa}/awards", first).status() == 201 and outstanding(rosa) == "2550.00"
    expect admin().post("{sam}/awards", first).status() == 201
  })
}

test "a real same-day revision can be entered as README.md says" {
  with_server(() => {
    rosa = add_client(admin())
    id = enter_award(rosa, "2025-01/2025-03", "800")
    expect admin().post("{rosa}/awards/{id}/void", "").status() == 204
    body = periods_body([("2025-01", "800"), ("2025-03", "800")])
    expect admin().post("{rosa}/awards", body).status() == 201
    _ = enter_award(rosa, "2025-02", "950")
    expect outstanding(rosa) == "2550.00"
  })
}

test "of two awards that share a date and a month, one is accepted, even if they arrive at once" {
  with_server(() => {
    rosa = add_client(admin())
    bodies = ["2025-01/2025-03", "2025-03/2025-05"].map(months => award_body(months, "800"))
    (id, refused) = race_entries(i => admin().post("{rosa}/awards", bodies[i]))
    expect_clash(refused, :same_day_award, id)
    expect outstanding(rosa) == "2400.00"
  })
}

test "awards of one day may name different months, and a refusal names the first that's in the way" {
  with_server(() => {
    rosa = add_client(admin())
    ids = ["2025-01", "2025-04", "2025-03", "2025-02"].map(month => enter_award(rosa, month, "0"))
    body = periods_body([("2025-02", "1"), ("2025-03/2025-09", "0")], reference: "B-1")
    expect_clash(admin().post("{rosa}/awards", body), :same_day_award, ids[1])

    // Any other refusal comes first.
    too_long = periods_body([("2025-02", "1"), ("2025-03/2027-04", "0")], reference: "B-1")
    expect admin().post("{rosa}/awards", too_long).text_at("code") == "future_month"
    expect add_caseworker("ann").post("{rosa}/awards", body).status() == 404
  })
}
