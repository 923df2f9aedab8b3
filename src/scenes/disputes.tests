// Disputing a deduction, and what that does to the money.
import tasks
import server/scenarios { day }
import ../main { with_server }
import ./clinic {
  add_account, add_awarded_client, add_caseworker, add_client, add_client_with_deductions, admin,
  dispute_body, enter_award, enter_dispute, enter_notice, expect_clash, fields_at, month_lines,
  outcome_body, outstanding, outstanding_and_at_stake, overpayment_and_fee, post_dispute,
  post_outcome, race_entries, refusal, total_conceded,
}

with main

// ## Raising

test "only a lawyer raises a dispute, and the client's caseworker may list it" {
  with_server(() => {
    (ann, bo, lee) = (add_caseworker("ann"), add_caseworker("bo"), add_account("lee", "lawyer"))
    (rosa, notice_id) = add_client_with_deductions(ann)
    expect ann.post("{rosa}/disputes", dispute_body(notice_id, 1, "200")).status() == 403
    expect lee.post("{rosa}/disputes", dispute_body(notice_id, 1, "200")).status() == 201
    expect ann.get("{rosa}/statement").json_at("at_stake") == "200.00"
    _ = enter_dispute(rosa, notice_id, 0, "0.01")

    first = ann.get("{rosa}/disputes?limit=1")
    second = ann.get("{rosa}/disputes?after={first.text_at("next")}")
    names = ["id", "notice_id", "deduction", "amount", "grounds", "entered_by"]
    expect fields_at(first, "items.0.", names) == "1 1 1 200.00 Waived in 2024 4"
    expect fields_at(second, "items.0.", names) == "2 1 0 0.01 Waived in 2024 1"
    expect first.text_at("items.0.entered_at").starts_with("2027-03-01T")
    expect not first.contains("voided") and not first.contains("outcome")
    expect ann.get("{add_client(ann, "Sam Okoro")}/disputes").int_at("items.size") == 0
    expect bo.get("{rosa}/disputes").status() == 404
  })
}

test "a dispute needs an amount, grounds, and a deduction of this client's unvoided notice" {
  with_server(() => {
    (rosa, notice_id) = add_client_with_deductions(admin())
    (_, other_id) = add_client_with_deductions(admin(), "Sam Okoro")
    for deduction in [2, -1, 1 << 32, Int.max_value()] {
      expect post_dispute(rosa, notice_id, deduction, "1").status() == 404
    }

    expect post_dispute(rosa, other_id, 0, "1").status() == 404
    for (amount, grounds, field) in [
      ("0", "Waived", "amount"),
      ("-1", "Waived", "amount"),
      ("0.001", "Waived", "amount"),
      ("1", "", "grounds"),
      ("1", "a\0b", "grounds"),
    ] {
      reply = admin().post("{rosa}/disputes", dispute_body(notice_id, 0, amount, grounds))
      expect reply.status() == 400 and reply.text_at("field") == field
    }

    expect admin().post("{rosa}/notices/{notice_id}/void", "").status() == 204
    expect post_dispute(rosa, notice_id, 0, "1").status() == 404
    expect admin().get("{rosa}/disputes").int_at("items.size") == 0
  })
}

test "each deduction of each notice may be disputed in full, and no further" {
  with_server(() => {
    (rosa, first) = add_client_with_deductions(admin())
    for notice_id in [first, enter_notice(rosa, "N-2", "2025-01", "0", overpayment_and_fee)] {
      for deduction, amount in ["600", "200"] {
        expect refusal(post_dispute(rosa, notice_id, deduction, "{amount}.01"))
          == "409 over_disputed"
        _ = enter_dispute(rosa, notice_id, deduction, amount)
        expect refusal(post_dispute(rosa, notice_id, deduction, "0.01")) == "409 over_disputed"
      }
    }
  })
}

test "of two disputes that together exceed their deduction, one is accepted, even if they arrive at once" {
  with_server(() => {
    (rosa, notice_id) = add_client_with_deductions(admin())
    (_, refused) = race_entries(_ => post_dispute(rosa, notice_id, 0, "400"))
    expect refusal(refused) == "409 over_disputed"
    expect outstanding_and_at_stake(rosa) == "400.00 400.00"
  })
}

test "a client may have 200 unvoided disputes, and any other refusal comes first" {
  set_time_limit(120s)
  with_server(() => {
    (rosa, notice_id) = add_client_with_deductions(admin())
    disputed = List.filled_by(200, at => enter_dispute(rosa, notice_id, 0, "1", "Part {at}"))
    expect refusal(post_dispute(rosa, notice_id, 0, "1", "Part 0")) == "409 too_many_disputes"
    expect refusal(post_dispute(rosa, notice_id, 1, "1")) == "409 too_many_disputes"
    expect refusal(post_dispute(rosa, notice_id, 0, "400.01")) == "409 over_disputed"
    expect post_dispute(rosa, notice_id, 2, "1").status() == 404

    (sam, other_id) = add_client_with_deductions(admin(), "Sam Okoro")
    _ = enter_dispute(sam, other_id, 0, "1")
    expect admin().post("{disputed[0]}/void", "").status() == 204
    _ = enter_dispute(rosa, notice_id, 1, "1")
  })
}

// ## A dispute that is entered twice

test "a concession that's entered twice is demanded once" {
  with_server(() => {
    rosa = add_awarded_client(admin())
    fee = `[{"reason":"Fee","amount":200}]`
    notice_id = enter_notice(rosa, "N-1", "2025-01/2025-03", "1800", fee)
    id = post_dispute(rosa, notice_id, 0, "100", "Waived").int_at("id")
    expect_clash(post_dispute(rosa, notice_id, 0, "100", "Waived"), :duplicate_dispute, id)
    expect outstanding_and_at_stake(rosa) == "400.00 100.00"

    expect post_outcome("{rosa}/disputes/{id}", "100").status() == 204
    expect_clash(post_dispute(rosa, notice_id, 0, "100", "waived."), :duplicate_dispute, id)
    expect outstanding_and_at_stake(rosa) == "500.00 0.00"

    expect post_dispute(rosa, notice_id, 0, "100", "Waived, second half").status() == 201
    expect outstanding_and_at_stake(rosa) == "500.00 100.00"
    expect refusal(post_dispute(rosa, notice_id, 0, "100", "Waived")) == "409 over_disputed"
  })
}

test "a dispute is entered once, even by two people at once, until it's lost or voided" {
  with_server(() => {
    rosa = add_awarded_client(admin())
    fees = `[{"reason":"Fee","amount":200},{"reason":"Fee","amount":200}]`
    notice_id = enter_notice(rosa, "N-1", "2025-01/2025-03", "1600", fees)
    (id, refused) = race_entries(_ => post_dispute(rosa, notice_id, 0, "100"))
    expect_clash(refused, :duplicate_dispute, id)

    expect post_outcome("{rosa}/disputes/{id}", "0").status() == 204
    expect admin().post("{enter_dispute(rosa, notice_id, 0, "100")}/void", "").status() == 204
    _ = enter_dispute(rosa, notice_id, 0, "100")
    _ = enter_dispute(rosa, notice_id, 0, "50")
    _ = enter_dispute(rosa, notice_id, 1, "100")
    expect outstanding_and_at_stake(rosa) == "400.00 250.00"
  })
}

// ## Deciding

test "only a lawyer decides a dispute, under its own client, and the list shows who did" {
  with_server(() => {
    (ann, lee) = (add_caseworker("ann"), add_account("lee", "lawyer"))
    (rosa, notice_id) = add_client_with_deductions(ann)
    (sam, disputed) = (add_client(ann, "Sam Okoro"), enter_dispute(rosa, notice_id, 1, "200"))
    expect ann.post("{disputed}/outcome", outcome_body("50")).status() == 403
    expect lee.post("{sam}/disputes/1/outcome", outcome_body("50")).status() == 404

    scenarios.move_clock(day)
    expect lee.post("{disputed}/outcome", outcome_body("50")).status() == 204
    listed = ann.get("{rosa}/disputes")
    expect fields_at(listed, "items.0.outcome.", ["decided_on", "conceded", "entered_by"])
      == "2025-12-01 50.00 3"
    expect listed.text_at("items.0.outcome.entered_at").starts_with("2027-03-02T")
    expect listed.int_at("items.0.entered_by") == 1
    expect listed.text_at("items.0.entered_at").starts_with("2027-03-01T")
  })
}

test "a dispute is decided once, for no more than its amount, and is voided with its outcome" {
  with_server(() => {
    (rosa, notice_id) = add_client_with_deductions(admin())
    disputed = enter_dispute(rosa, notice_id, 0, "600")
    void_notice = "{rosa}/notices/{notice_id}/void"
    expect refusal(admin().post(void_notice, "")) == "409 notice_disputed"
    expect refusal(post_outcome(disputed, "600.01")) == "400 over_conceded"
    expect refusal(post_outcome(disputed, "600", "2099-01-01")) == "400 impossible_date"
    expect refusal(post_outcome(disputed, "600.01", "1949-12-31")) == "400 impossible_date"
    expect post_outcome(disputed, "-0.01").text_at("field") == "conceded"

    expect post_outcome(disputed, "600").status() == 204 and outstanding(rosa) == "1000.00"
    expect refusal(post_outcome(disputed, "600")) == "409 already_decided"
    expect refusal(post_outcome(disputed, "600.01")) == "400 over_conceded"
    expect refusal(admin().post(void_notice, "")) == "409 notice_disputed"

    expect admin().post("{disputed}/void", "").status() == 204 and outstanding(rosa) == "400.00"
    expect fields_at(admin().get("{rosa}/disputes"), "items.0.", ["outcome.conceded", "voided_by"])
      == "600.00 1"
    expect admin().post("{disputed}/void", "").status() == 404
    expect post_outcome(disputed, "600").status() == 404
    expect post_outcome(disputed, "600.01", "2099-01-01").status() == 404

    expect admin().post(void_notice, "").status() == 204 and outstanding(rosa) == "2400.00"
    expect post_dispute(rosa, notice_id, 0, "600").status() == 404
  })
}

test "of two outcomes that arrive at once, one is accepted" {
  with_server(() => {
    (rosa, notice_id) = add_client_with_deductions(admin())
    (disputed, amounts) = (enter_dispute(rosa, notice_id, 0, "400"), ["100.00", "300.00"])
    replies = tasks.map_index(2, i => post_outcome(disputed, amounts[i]))
    accepted = replies.find_where(reply => reply.status() == 204) else panic("one is accepted")
    expect refusal(replies[1 - accepted]) == "409 already_decided"
    expect admin().get("{rosa}/disputes").json_at("items.0.outcome.conceded") == amounts[accepted]
    expect total_conceded(rosa) == amounts[accepted]
  })
}

test "the part of a deduction that was lost may be disputed again" {
  with_server(() => {
    (rosa, notice_id) = add_client_with_deductions(admin())
    first = enter_dispute(rosa, notice_id, 0, "400")
    expect refusal(post_dispute(rosa, notice_id, 0, "200.01")) == "409 over_disputed"
    _ = enter_dispute(rosa, notice_id, 0, "200")

    expect post_outcome(first, "100").status() == 204
    expect refusal(post_dispute(rosa, notice_id, 0, "300.01")) == "409 over_disputed"
    _ = enter_dispute(rosa, notice_id, 0, "300")
    expect outstanding_and_at_stake(rosa) == "500.00 500.00"

    expect admin().post("{first}/void", "").status() == 204
    expect outstanding_and_at_stake(rosa) == "400.00 500.00" and total_conceded(rosa) == "0.00"
    expect admin().get("{rosa}/disputes").int_at("items.size") == 3
    expect fields_at(admin().get("{rosa}/demand"), "disputes.", ["size", "0.id", "1.id"]) == "2 2 3"
  })
}

// ## Voiding

test "a voided dispute stays on file, and frees its deduction and its notice" {
  with_server(() => {
    (ann, lee) = (add_caseworker("ann"), add_account("lee", "lawyer"))
    (rosa, notice_id) = add_client_with_deductions(ann)
    (sam, disputed) = (add_client(ann, "Sam Okoro"), enter_dispute(rosa, notice_id, 0, "600"))
    expect refusal(ann.post("{rosa}/notices/{notice_id}/void", "")) == "409 notice_disputed"
    expect ann.post("{sam}/notices/{notice_id}/void", "").status() == 404
    other_id = enter_notice(rosa, "N-2", "2025-01", "1")
    expect ann.post("{rosa}/notices/{other_id}/void", "").status() == 204

    expect ann.post("{disputed}/void", "").status() == 403
    expect lee.post("{sam}/disputes/1/void", "").status() == 404
    expect lee.post("{disputed}/void", "").status() == 204
    expect lee.post("{disputed}/void", "").status() == 404
    listed = ann.get("{rosa}/disputes")
    expect listed.int_at("items.0.voided_by") == 3 and listed.contains("voided_at")

    expect lee.post("{enter_dispute(rosa, notice_id, 0, "600")}/void", "").status() == 204
    expect ann.post("{rosa}/notices/{notice_id}/void", "").status() == 204
  })
}

test "of a dispute and the voiding of its notice, exactly one succeeds, even if they arrive at once" {
  raiser = each(0, 1)
  with_server(() => {
    (rosa, notice_id) = add_client_with_deductions(admin())
    statuses = tasks.map_index(2, i => {
      if i == raiser { return post_dispute(rosa, notice_id, 0, "400").status() }
      admin().post("{rosa}/notices/{notice_id}/void", "").status()
    })

    expect (statuses[raiser], statuses[1 - raiser]) is (201, 409) | (404, 204)
  })
}

// ## What is conceded, and what is at stake

// The demand shows it as the list does, and then with these fields.
fn expect_only_dispute(client: Str, more_fields: Str) {
  listed = admin().get("{client}/disputes").json_at("items.0")
  expect admin().get("{client}/demand").json_at("disputes")
    == "[{listed[..listed.size - 1]},{more_fields}}]"
}

test "a deduction is owed again once it's conceded, until a notice refunds it" {
  with_server(() => {
    (rosa, notice_id) = add_client_with_deductions(admin())
    months = admin().get("{rosa}/statement").json_at("months")
    items = admin().get("{rosa}/demand").json_at("items")
    disputed = enter_dispute(rosa, notice_id, 0, "600")
    expect outstanding_and_at_stake(rosa) == "400.00 600.00" and total_conceded(rosa) == "0.00"
    expect admin().get("{rosa}/statement").json_at("months") == months
    expect admin().get("{rosa}/demand").json_at("items") == items
    expect_only_dispute(
      rosa,
      `"reference":"N-1","months":"2025-01/2025-03","deducted_for":"Old overpayment"`,
    )
    expect not admin().get("{rosa}/demand").contains("outcome")

    expect post_outcome(disputed, "450").status() == 204
    expect outstanding_and_at_stake(rosa) == "850.00 0.00" and total_conceded(rosa) == "450.00"
    (stated, demanded) = (admin().get("{rosa}/statement"), admin().get("{rosa}/demand"))
    expect stated.json_at("deducted") == "350.00"
    expect demanded.json_at("disputes.0.outcome.conceded") == "450.00"
    expect month_lines(stated)
      == [1, 2, 3].map(month => "2025-0{month} 800.00 0.00 800.00 uncertain")
    expect demanded.int_at("items.size") == 1
    expect fields_at(demanded, "items.0.credits.", ["size", "0.amount", "1.amount", "2.amount"])
      == "3 1200.00 150.00 200.00"
    expect admin().get("{rosa}/notices").json_at("items.0.deductions.0.amount") == "600.00"

    _ = enter_notice(rosa, "N-2", "2025-01/2025-03", "450")
    expect outstanding(rosa) == "400.00" and total_conceded(rosa) == "450.00"
  })
}

test "a refund counts twice until its concession is recorded, as README.md warns" {
  with_server(() => {
    rosa = add_awarded_client(admin())
    fee = `[{"reason":"Fee","amount":200}]`
    notice_id = enter_notice(rosa, "N-1", "2025-01/2025-03", "1800", fee)
    expect outstanding(rosa) == "400.00"
    _ = enter_notice(rosa, "N-2", "2025-01/2025-03", "200")
    expect outstanding(rosa) == "200.00"

    disputed = enter_dispute(rosa, notice_id, 0, "200")
    expect outstanding_and_at_stake(rosa) == "200.00 200.00"
    expect post_outcome(disputed, "200").status() == 204 and outstanding(rosa) == "400.00"
  })
}

test "a deduction that's conceded in full is in no item, and is still listed" {
  with_server(() => {
    rosa = add_client(admin())
    _ = enter_award(rosa, "2025-01/2025-03", "800")
    deductions = `[{"reason":"Old debt","amount":800,"months":"2025-02"}]`
    notice_id = enter_notice(rosa, "N-1", "2025-01/2025-03", "500", deductions)
    disputed = enter_dispute(rosa, notice_id, 0, "800")
    expect outstanding_and_at_stake(rosa) == "1100.00 800.00"
    expect admin().get("{rosa}/statement").text_at("months.1.status") == "settled"
    described = `"reference":"N-1","months":"2025-02","deducted_for":"Old debt"`
    expect_only_dispute(rosa, described)

    expect post_outcome(disputed, "800").status() == 204 and outstanding(rosa) == "1900.00"
    expect_only_dispute(rosa, described)
    expect month_lines(admin().get("{rosa}/statement"))
      == [1, 2, 3].map(month => "2025-0{month} 800.00 300.00 800.00 certainly_underpaid")
    demanded = admin().get("{rosa}/demand")
    expect demanded.int_at("items.size") == 1
    expect fields_at(demanded, "items.0.", ["months.size", "credits.size", "credits.0.amount"])
      == "3 1 500.00"
    expect demanded.json_at("other_deductions")
      == `[{"notice_id":1,"reference":"N-1","months":"2025-02","amount":0.00,"deducted_for":"Old debt"}]`
  })
}

test "less is at stake than is disputed, if unapplied money would fill the gap" {
  with_server(() => {
    rosa = add_client(admin())
    _ = enter_award(rosa, "2025-01/2025-02", "800", decided_on: "2025-09-01")
    deductions = `[{"reason":"Old debt","amount":300},{"reason":"Fee","amount":200}]`
    notice_id = enter_notice(rosa, "N-1", "2025-01", "700", deductions)
    _ = enter_dispute(rosa, notice_id, 0, "300")
    expect outstanding_and_at_stake(rosa) == "800.00 0.00"
    _ = enter_dispute(rosa, notice_id, 1, "200")
    expect outstanding_and_at_stake(rosa) == "800.00 100.00"
    revision = enter_award(rosa, "2025-01", "1100", decided_on: "2025-09-02")
    expect outstanding_and_at_stake(rosa) == "800.00 400.00"
    payment = enter_notice(rosa, "N-2", "2025-01", "250")
    expect outstanding_and_at_stake(rosa) == "800.00 150.00"

    expect admin().post("{rosa}/notices/{payment}/void", "").status() == 204
    expect outstanding_and_at_stake(rosa) == "800.00 400.00"
    expect admin().post("{rosa}/awards/{revision}/void", "").status() == 204
    expect outstanding_and_at_stake(rosa) == "800.00 100.00"
  })
}
