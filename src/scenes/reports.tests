// The statement, the whole demand and the ranking.
import tasks
import ../main { with_server }
import ./clinic {
  add_caseworker, add_client, add_client_with_deductions, admin, enter_award, enter_dispute,
  enter_notice, enter_revision_and_three_notices, fields_at, listed_values, month_lines,
  months_without_award, outstanding, periods_body, post_outcome, ranked_names,
}

with main

// ## The statement

test "a statement has the least and the most owed for each month" {
  with_server(() => {
    (ann, bo) = (add_caseworker("ann"), add_caseworker("bo"))
    rosa = add_client(ann)
    expect ann.get("{rosa}/statement").int_at("months.size") == 0
    enter_revision_and_three_notices(rosa)

    found = ann.get("{rosa}/statement")
    totals = ["awarded", "paid", "deducted", "unapplied", "outstanding"]
    expect fields_at(found, "", totals) == "4900.00 3100.00 250.00 0.00 1550.00"
    expect month_lines(found) == [
      "2025-01 800.00 0.00 0.00 settled",
      "2025-02 800.00 0.00 400.00 uncertain",
      "2025-03 800.00 0.00 400.00 uncertain",
      "2025-04 800.00 0.00 400.00 uncertain",
      "2025-05 850.00 350.00 850.00 certainly_underpaid",
      "2025-06 850.00 300.00 800.00 certainly_underpaid",
    ]
    expect bo.get("{rosa}/statement").status() == 404
  })
}

// ## The whole demand

test "a lawyer's demand has an item for each group of months that share a payment" {
  with_server(() => {
    ann = add_caseworker("ann")
    rosa = add_client(ann)
    enter_revision_and_three_notices(rosa)
    _ = enter_award(rosa, "2025-09", "75.25")
    expect ann.get("{rosa}/demand").status() == 403
    expect admin().get("/clients/9/demand").status() == 404

    found = admin().get("{rosa}/demand")
    expect found.json_at("total") == "1625.25" and found.int_at("items.size") == 3
    amounts = ["awarded", "owed", "months.0.month", "months.size", "credits.size"]
    expect fields_at(found, "items.0.", amounts) == "2400.00 400.00 2025-02 3 2"
    expect fields_at(found, "items.1.", amounts) == "1700.00 1150.00 2025-05 2 2"
    expect fields_at(found, "items.2.", amounts) == "75.25 75.25 2025-09 1 0"
    expect found.json_at("items.1.credits.1")
      == `{"notice_id":3,"reference":"N-3","months":"2025-06","amount":50.00,"deducted_for":"Premium"}`
  })
}

test "a demand lists a deduction that took all of a month's award" {
  with_server(() => {
    rosa = add_client(admin())
    _ = enter_award(rosa, "2025-01/2025-02", "800")
    _ = enter_notice(rosa, "N-1", "2025-01", "0", `[{"reason":"Old debt","amount":800}]`)

    found = admin().get("{rosa}/demand")
    expect found.json_at("total") == "800.00"
    expect found.contains(
      `{"notice_id":1,"reference":"N-1","months":"2025-01","amount":800.00,"deducted_for":"Old debt"}`
    )
  })
}

// ## Money and months that match no award

test "a statement points out money and months that match no award" {
  with_server(() => {
    rosa = add_client(admin())
    _ = enter_award(rosa, "2025-03/2025-04", "100")
    _ = enter_notice(rosa, "N-1", "2025-01/2025-03", "130")
    _ = enter_notice(rosa, "N-2", "2099-12", "5")

    found = admin().get("{rosa}/statement")
    expect fields_at(found, "", ["unapplied", "outstanding"]) == "35.00 100.00"
    expect found.json_at("months_without_award") == `["2025-01/2025-02","2099-12"]`
  })
}

test "the demand and the ranking warn of a missing award, for as long as it's missing" {
  with_server(() => {
    rosa = add_client(admin())
    _ = enter_award(rosa, "2025-01/2025-03", "800")
    notice_id = enter_notice(rosa, "N-1", "2025-01/2025-06", "2400")
    expect outstanding(rosa) == "0.00" and months_without_award(rosa) == `["2025-04/2025-06"]`
    expect admin().get("{rosa}/demand").json_at("unapplied") == "0.00"

    award_id = enter_award(rosa, "2025-04/2025-06", "800")
    expect outstanding(rosa) == "2400.00" and months_without_award(rosa) == "[]"

    expect admin().post("{rosa}/awards/{award_id}/void", "").status() == 204
    expect outstanding(rosa) == "0.00" and months_without_award(rosa) == `["2025-04/2025-06"]`

    expect admin().post("{rosa}/notices/{notice_id}/void", "").status() == 204
    expect outstanding(rosa) == "2400.00" and months_without_award(rosa) == "[]"
  })
}

test "a month that's awarded 0 isn't missing its award" {
  with_server(() => {
    rosa = add_client(admin())
    body = periods_body([("2025-02", "800"), ("2025-04", "0")], decided_on: "2025-09-01")
    expect admin().post("{rosa}/awards", body).status() == 201
    _ = enter_notice(rosa, "N-1", "2025-01/2025-06", "500")
    expect outstanding(rosa) == "300.00"
    expect months_without_award(rosa) == `["2025-01","2025-03","2025-05/2025-06"]`
  })
}

test "a demand shows an overpayment, which doesn't lower it" {
  with_server(() => {
    rosa = add_client(admin())
    expect admin().get("{rosa}/demand").json_at("unapplied") == "0.00"
    expect months_without_award(rosa) == "[]"

    _ = enter_award(rosa, "2025-01/2025-02", "800")
    _ = enter_notice(rosa, "N-1", "2025-01", "1000")
    expect fields_at(admin().get("{rosa}/demand"), "", ["total", "unapplied"]) == "800.00 200.00"
    expect months_without_award(rosa) == "[]"
  })
}

// ## The ranking

test "clients are ranked by what's outstanding, and the newer comes first in a tie" {
  with_server(() => {
    clients = ["Abe", "Bea", "Cal", "Dee"].map(name => add_client(admin(), name))
    _ = enter_award(clients[1], "2025-01", "90")
    _ = enter_award(clients[2], "2025-01/2025-02", "500")
    _ = enter_award(clients[3], "2025-01/2025-02", "100")
    _ = enter_notice(clients[3], "N-1", "2025-01/2025-02", "110")

    first = admin().get("/ranking?limit=2")
    second = admin().get("/ranking?limit=2&after={first.text_at("next")}")
    rows = [first, second].flat_map(page => {
      List.filled_by(2, at => fields_at(page, "items.{at}.", ["name", "outstanding"]))
    })

    expect rows == ["Cal 1000.00", "Dee 90.00", "Bea 90.00", "Abe 0.00"]
    expect add_caseworker("ann").get("/ranking").status() == 403
  })
}

test "clients may be ranked by what's outstanding plus what's at stake" {
  with_server(() => {
    (client, notice_id) = add_client_with_deductions(admin(), "P")
    disputed = enter_dispute(client, notice_id, 0, "600")
    _ = enter_award(add_client(admin(), "Q"), "2025-01", "700")
    _ = enter_award(add_client(admin(), "R"), "2025-01", "1000")
    expect ranked_names("") == "R Q P" and ranked_names("order=outstanding") == "R Q P"
    expect ranked_names("order=with_disputes") == "R P Q"

    expect post_outcome(disputed, "0").status() == 204
    expect ranked_names("") == "R Q P" and ranked_names("order=with_disputes") == "R Q P"
    expect admin().get("/ranking").json_at("items.2")
      == `{"id":1,"name":"P","caseworker_id":1,"outstanding":400.00,"at_stake":0.00,"months_without_award":[]}`

    next = admin().get("/ranking?limit=1").text_at("next")
    for query in [
      "order=name",
      "order=",
      "order=With_Disputes",
      "order=with_disputes&after={next}",
    ] {
      expect admin().get("/ranking?{query}").status() == 400
    }
  })
}

test "a client who moves up between two pages of the ranking is on neither, as README.md warns" {
  with_server(() => {
    clients = ["P", "Q", "R"].map(name => add_client(admin(), name))
    for at, monthly in ["300", "200", "100"] { _ = enter_award(clients[at], "2025-01", monthly) }

    expect listed_values("/ranking?limit=2", "name") == ["P", "Q"]
    next = admin().get("/ranking?limit=2").text_at("next")
    _ = enter_award(clients[2], "2025-02", "5000")
    expect listed_values("/ranking?limit=2&after={next}", "name").is_empty()
    expect ranked_names("") == "R P Q"
  })
}

test "the ranking keeps up with entries that are made at the same time" {
  with_server(() => {
    rosa = add_client(admin())
    _ = enter_award(rosa, "2025-01/2025-06", "800")
    _ = tasks.map_index(6, i => {
      if i == 0 {
        enter_award(rosa, "2025-06", "900", decided_on: "2026-05-20")
      } else {
        enter_notice(rosa, "N-{i}", "2025-01/2025-06", "100")
      }
    })

    expect outstanding(rosa) == "4400.00"
  })
}

test "the ranking's warning keeps up with entries that are made at the same time" {
  with_server(() => {
    rosa = add_client(admin())
    _ = tasks.map_index(6, i => {
      if i == 0 {
        enter_award(rosa, "2025-03", "800")
      } else {
        enter_notice(rosa, "N-{i}", "2025-0{i}", "100")
      }
    })

    expect months_without_award(rosa) == `["2025-01/2025-02","2025-04/2025-05"]`
  })
}
