// These tests run the real server beside an empty database, on a simulated network and clock.
import json
import sql
import tasks
import server/access_test { Customer }
import server/db
import server/request_search
import server/scenarios { Reply, TestClient, anonymous, becomes_true, start }
import server/test_db
import server/two_worlds
import ./compare
import ./demand { Demand }
import ./model
import ./money { Money }
import ./statement { Statement }
import ./scenes/clinic {
  add_awarded_client, add_caseworker, add_client, add_client_with_deductions, admin, award_body,
  demand_for, enter_award, enter_dispute, enter_notice, enter_revision_and_three_notices,
  expect_clash, fields_at, month_lines, months_without_award, notice_body, outstanding,
  outstanding_and_at_stake, overpayment_and_fee, periods_body, post_dispute, post_notice,
  post_outcome, ranked, ranked_names, refusal, total_conceded, with_token,
}

with main

// The migrations of the last build that could store a token for the admin. The next is
// "admin_has_no_stored_token".
const before_admin_setting = 12

test "a token that an earlier build issued for the admin stops working, and the others go on" {
  issued: [Sql] = [
    "insert into account (name, role) values ('ann', 'caseworker')",
    "update account set token_hash = sha256(convert_to('the token of ' || name, 'utf8'))",
  ]

  with_saved_rows(before_admin_setting, issued, () => {
    expect with_token("eve", "the token of admin").get("/clients").status() == 401
    expect with_token("ann", "the token of ann").get("/clients").status() == 200
    expect admin().get("/clients").status() == 200
  })
}

test "a statement has the least and the most owed for each month" {
  with_server(() => {
    (ann, bo) = (add_caseworker("ann"), add_caseworker("bo"))
    rosa = add_client(ann)
    expect ann.get("{rosa}/statement").int_at("months.size") == 0
    enter_revision_and_three_notices(rosa)

    found = ann.get("{rosa}/statement")
    totals = ["awarded", "paid", "deducted", "unapplied", "outstanding"]
    expect fields_at(found, "", totals) == "4900.00 3100.00 250.00 0.00 1550.00"
    expect month_lines(found) == [
      "2025-01 800.00 0.00 0.00 settled",
      "2025-02 800.00 0.00 400.00 uncertain",
      "2025-03 800.00 0.00 400.00 uncertain",
      "2025-04 800.00 0.00 400.00 uncertain",
      "2025-05 850.00 350.00 850.00 certainly_underpaid",
      "2025-06 850.00 300.00 800.00 certainly_underpaid",
    ]
    expect bo.get("{rosa}/statement").status() == 404
  })
}

test "a statement points out money and months that match no award" {
  with_server(() => {
    rosa = add_client(admin())
    _ = enter_award(rosa, "2025-03/2025-04", "100")
    _ = enter_notice(rosa, "N-1", "2025-01/2025-03", "130")
    _ = enter_notice(rosa, "N-2", "2099-12", "5")

    found = admin().get("{rosa}/statement")
    expect fields_at(found, "", ["unapplied", "outstanding"]) == "35.00 100.00"
    expect found.json_at("months_without_award") == `["2025-01/2025-02","2099-12"]`
  })
}

test "the demand and the ranking warn of a missing award, for as long as it's missing" {
  with_server(() => {
    rosa = add_client(admin())
    _ = enter_award(rosa, "2025-01/2025-03", "800")
    notice_id = enter_notice(rosa, "N-1", "2025-01/2025-06", "2400")
    expect outstanding(rosa) == "0.00" and months_without_award(rosa) == `["2025-04/2025-06"]`
    expect admin().get("{rosa}/demand").json_at("unapplied") == "0.00"

    award_id = enter_award(rosa, "2025-04/2025-06", "800")
    expect outstanding(rosa) == "2400.00" and months_without_award(rosa) == "[]"

    expect admin().post("{rosa}/awards/{award_id}/void", "").status() == 204
    expect outstanding(rosa) == "0.00" and months_without_award(rosa) == `["2025-04/2025-06"]`

    expect admin().post("{rosa}/notices/{notice_id}/void", "").status() == 204
    expect outstanding(rosa) == "2400.00" and months_without_award(rosa) == "[]"
  })
}

test "a month that's awarded 0 isn't missing its award" {
  with_server(() => {
    rosa = add_client(admin())
    body = periods_body([("2025-02", "800"), ("2025-04", "0")], decided_on: "2025-09-01")
    expect admin().post("{rosa}/awards", body).status() == 201
    _ = enter_notice(rosa, "N-1", "2025-01/2025-06", "500")
    expect outstanding(rosa) == "300.00"
    expect months_without_award(rosa) == `["2025-01","2025-03","2025-05/2025-06"]`
  })
}

test "a demand shows an overpayment, which doesn't lower it" {
  with_server(() => {
    rosa = add_client(admin())
    expect admin().get("{rosa}/demand").json_at("unapplied") == "0.00"
    expect months_without_award(rosa) == "[]"

    _ = enter_award(rosa, "2025-01/2025-02", "800")
    _ = enter_notice(rosa, "N-1", "2025-01", "1000")
    expect fields_at(admin().get("{rosa}/demand"), "", ["total", "unapplied"]) == "800.00 200.00"
    expect months_without_award(rosa) == "[]"
  })
}

test "a lawyer's demand has an item for each group of months that share a payment" {
  with_server(() => {
    ann = add_caseworker("ann")
    rosa = add_client(ann)
    enter_revision_and_three_notices(rosa)
    _ = enter_award(rosa, "2025-09", "75.25")
    expect ann.get("{rosa}/demand").status() == 403
    expect admin().get("/clients/9/demand").status() == 404

    found = admin().get("{rosa}/demand")
    expect found.json_at("total") == "1625.25" and found.int_at("items.size") == 3
    amounts = ["awarded", "owed", "months.0.month", "months.size", "credits.size"]
    expect fields_at(found, "items.0.", amounts) == "2400.00 400.00 2025-02 3 2"
    expect fields_at(found, "items.1.", amounts) == "1700.00 1150.00 2025-05 2 2"
    expect fields_at(found, "items.2.", amounts) == "75.25 75.25 2025-09 1 0"
    expect found.json_at("items.1.credits.1")
      == `{"notice_id":3,"reference":"N-3","months":"2025-06","amount":50.00,"deducted_for":"Premium"}`
  })
}

test "a demand lists a deduction that took all of a month's award" {
  with_server(() => {
    rosa = add_client(admin())
    _ = enter_award(rosa, "2025-01/2025-02", "800")
    _ = enter_notice(rosa, "N-1", "2025-01", "0", `[{"reason":"Old debt","amount":800}]`)

    found = admin().get("{rosa}/demand")
    expect found.json_at("total") == "800.00"
    expect found.contains(
      `{"notice_id":1,"reference":"N-1","months":"2025-01","amount":800.00,"deducted_for":"Old debt"}`
    )
  })
}

test "clients are ranked by what's outstanding, and the newer comes first in a tie" {
  with_server(() => {
    clients = ["Abe", "Bea", "Cal", "Dee"].map(name => add_client(admin(), name))
    _ = enter_award(clients[1], "2025-01", "90")
    _ = enter_award(clients[2], "2025-01/2025-02", "500")
    _ = enter_award(clients[3], "2025-01/2025-02", "100")
    _ = enter_notice(clients[3], "N-1", "2025-01/2025-02", "110")

    first = admin().get("/ranking?limit=2")
    second = admin().get("/ranking?limit=2&after={first.text_at("next")}")
    rows = [first, second].flat_map(page => {
      List.filled_by(2, at => fields_at(page, "items.{at}.", ["name", "outstanding"]))
    })

    expect rows == ["Cal 1000.00", "Dee 90.00", "Bea 90.00", "Abe 0.00"]
    expect add_caseworker("ann").get("/ranking").status() == 403
  })
}

test "the ranking keeps up with entries that are made at the same time" {
  with_server(() => {
    rosa = add_client(admin())
    _ = enter_award(rosa, "2025-01/2025-06", "800")
    _ = tasks.map_index(6, i => {
      if i == 0 {
        enter_award(rosa, "2025-06", "900", decided_on: "2026-05-20")
      } else {
        enter_notice(rosa, "N-{i}", "2025-01/2025-06", "100")
      }
    })

    expect outstanding(rosa) == "4400.00"
  })
}

test "the ranking's warning keeps up with entries that are made at the same time" {
  with_server(() => {
    rosa = add_client(admin())
    _ = tasks.map_index(6, i => {
      if i == 0 {
        enter_award(rosa, "2025-03", "800")
      } else {
        enter_notice(rosa, "N-{i}", "2025-0{i}", "100")
      }
    })

    expect months_without_award(rosa) == `["2025-01/2025-02","2025-04/2025-05"]`
  })
}

test "clients may be ranked by what's outstanding plus what's at stake" {
  with_server(() => {
    (client, notice_id) = add_client_with_deductions(admin(), "P")
    disputed = enter_dispute(client, notice_id, 0, "600")
    _ = enter_award(add_client(admin(), "Q"), "2025-01", "700")
    _ = enter_award(add_client(admin(), "R"), "2025-01", "1000")
    expect ranked_names("") == "R Q P" and ranked_names("order=outstanding") == "R Q P"
    expect ranked_names("order=with_disputes") == "R P Q"

    expect post_outcome(disputed, "0").status() == 204
    expect ranked_names("") == "R Q P" and ranked_names("order=with_disputes") == "R Q P"
    expect admin().get("/ranking").json_at("items.2")
      == `{"id":1,"name":"P","caseworker_id":1,"outstanding":400.00,"at_stake":0.00,"months_without_award":[]}`

    next = admin().get("/ranking?limit=1").text_at("next")
    for query in [
      "order=name",
      "order=",
      "order=With_Disputes",
      "order=with_disputes&after={next}",
    ] {
      expect admin().get("/ranking?{query}").status() == 400
    }
  })
}

// Its demand has 400.00 for 2025-01/2025-03, 150.00 for April and 800.00 for June, and May is
// settled. Returns the client's path. The notices have the ids 1 to 3, and the first has a fee
// of 200.
fn add_client_with_three_items(user: TestClient) -> Text {
  client = add_client(user)
  _ = enter_award(client, "2025-01/2025-06", "800", decided_on: "2025-09-01")
  _ = enter_notice(client, "N-1", "2025-01/2025-03", "1800", `[{"reason":"Fee","amount":200}]`)
  _ = enter_notice(client, "N-2", "2025-04", "650")
  _ = enter_notice(client, "N-3", "2025-05", "800")
  client
}

fn only_the_fee(amount: Str) -> Text {
  `[{"notice_id":1,"reference":"N-1","months":"2025-01/2025-03","amount":`
    + amount
    + `,"deducted_for":"Fee"}]`
}

test "a demand for some months has their items, and lists the other months' deductions apart" {
  with_server(() => {
    rosa = add_client_with_three_items(admin())
    winter = demand_for(rosa, "2025-01/2025-03")
    expect fields_at(winter, "", ["months", "total", "items.size", "other_deductions"])
      == "2025-01/2025-03 400.00 1 []"
    expect month_lines(winter, "items.0.months")
      == ["01", "02", "03"].map(month => "2025-{month} 800.00 0.00 400.00 uncertain")
    amounts = ["awarded", "credits.size", "credits.0.amount", "credits.1.amount"]
    expect fields_at(winter, "items.0.", amounts) == "2400.00 2 1800.00 200.00"

    spring = demand_for(rosa, "2025-04/2025-06")
    expect fields_at(spring, "", ["total", "items.size"]) == "950.00 2"
    shown = ["months.size", "months.0.month", "owed", "credits.size"]
    expect fields_at(spring, "items.0.", shown) == "1 2025-04 150.00 1"
    expect spring.text_at("items.0.credits.0.reference") == "N-2"
    expect fields_at(spring, "items.1.", shown) == "1 2025-06 800.00 0"
    expect spring.json_at("other_deductions") == only_the_fee("200.00")
  })
}

test "a demand may be for one month, or for months in which nothing is owed" {
  with_server(() => {
    rosa = add_client_with_three_items(admin())
    april = demand_for(rosa, "2025-04")
    expect fields_at(april, "", ["months", "total", "items.size"]) == "2025-04 150.00 1"
    expect demand_for(rosa, "2025-04/2025-04").body == april.body

    for months in ["2025-05", "2030-01/2030-12"] {
      found = demand_for(rosa, months)
      expect fields_at(found, "", ["months", "total", "items"]) == "{months} 0.00 []"
      expect found.json_at("other_deductions") == only_the_fee("200.00")
    }
  })
}

test "a demand for every awarded month is the whole demand, and says which months were asked for" {
  with_server(() => {
    rosa = add_client_with_three_items(admin())
    whole = admin().get("{rosa}/demand")
    expect whole.json_at("total") == "1350.00"
    expect not json.parse(whole.body).root().entries().any(field => field.name == "months")

    for months in ["2025-01/2025-06", "1950-01/2099-12"] {
      expect demand_for(rosa, months).body
        == whole.body
          .replace(`"total":`, `"months":"` + months + `","total":`)
          .replace(`"other_deductions":`, `"split_items":[],"other_deductions":`)
    }
  })
}

test "a demand that splits a notice's months asks for nothing that the notice may have paid" {
  with_server(() => {
    rosa = add_client_with_three_items(admin())

    // N-1 is 400.00 short, but that may all be in a month that wasn't asked for.
    for months in ["2025-01", "2025-01/2025-02", "2025-02/2025-03"] {
      found = demand_for(rosa, months)
      expect fields_at(found, "", ["total", "items"]) == "0.00 []"
      expect found.json_at("other_deductions") == only_the_fee("200.00")
    }

    // What March can't use of it does nothing for April.
    expect fields_at(demand_for(rosa, "2025-03/2025-04"), "", ["total", "items.size"]) == "150.00 1"

    // Now all of it is too little for two months. They're still shown as the statement shows them.
    _ = enter_award(rosa, "2025-01/2025-03", "1100", decided_on: "2025-09-02")
    found = demand_for(rosa, "2025-02/2025-03")
    expect fields_at(found, "", ["total", "items.size", "other_deductions"]) == "200.00 1 []"
    amounts = ["awarded", "owed", "credits.size", "credits.0.amount", "credits.1.amount"]
    expect fields_at(found, "items.0.", amounts) == "2200.00 200.00 2 1800.00 200.00"
    expect month_lines(found, "items.0.months")
      == ["02", "03"].map(month => "2025-{month} 1100.00 0.00 1100.00 uncertain")
  })
}

test "a demand for some months lists the whole demand's items that it splits" {
  with_server(() => {
    rosa = add_client(admin())
    _ = enter_award(rosa, "2025-01/2025-07", "800", decided_on: "2025-09-01")
    _ = enter_notice(rosa, "N-1", "2025-01/2025-04", "1000")
    _ = enter_notice(rosa, "N-2", "2025-05/2025-06", "1000")
    whole = admin().get("{rosa}/demand")
    expect whole.json_at("total") == "3600.00" and not whole.contains("split_items")

    first = `{"months":"2025-01/2025-04","owed":2200.00}`
    second = `{"months":"2025-05/2025-06","owed":600.00}`
    for (months, shown) in [
      ("2025-01", "0.00 [{first}]"),
      ("2025-03/2025-07", "2000.00 [{first}]"),
      ("2025-04/2025-05", "0.00 [{first},{second}]"),
      ("2025-01/2025-04", "2200.00 []"),
      ("2025-07", "800.00 []"),
      ("2030-01", "0.00 []"),
    ] {
      found = demand_for(rosa, months)
      expect "{found.json_at("total")} {found.json_at("split_items")}" == shown
    }
  })
}

test "an item isn't split by a settled month that lies between its months" {
  with_server(() => {
    rosa = add_awarded_client(admin())
    _ = enter_notice(rosa, "N-1", "2025-01/2025-03", "1000")
    _ = enter_notice(rosa, "N-2", "2025-02", "800")
    expect demand_for(rosa, "2025-02").json_at("split_items") == "[]"
    expect demand_for(rosa, "2025-02/2025-03").json_at("split_items")
      == `[{"months":"2025-01/2025-03","owed":600.00}]`
  })
}

test "a demand for some months follows revisions and voidings" {
  with_server(() => {
    rosa = add_client_with_three_items(admin())
    revision = enter_award(rosa, "2025-05/2025-06", "900", decided_on: "2025-09-02")
    found = demand_for(rosa, "2025-04/2025-05")
    expect fields_at(found, "", ["total", "items.size"]) == "250.00 2"
    shown = ["owed", "months.0.month", "months.0.award_id"]
    expect fields_at(found, "items.0.", shown) == "150.00 2025-04 1"
    expect fields_at(found, "items.1.", shown) == "100.00 2025-05 {revision}"

    expect admin().post("{rosa}/notices/2/void", "").status() == 204
    expect demand_for(rosa, "2025-04/2025-05").json_at("total") == "900.00"
  })
}

test "a demand for some months has the whole file's disputes" {
  with_server(() => {
    rosa = add_client_with_three_items(admin())
    disputed = enter_dispute(rosa, 1, 0, "200")
    amounts = ["total", "at_stake", "conceded", "disputes.size", "disputes.0.deducted_for"]
    expect fields_at(demand_for(rosa, "2025-04/2025-06"), "", amounts) == "950.00 200.00 0.00 1 Fee"

    expect post_outcome(disputed, "150").status() == 204
    spring = demand_for(rosa, "2025-04/2025-06")
    expect fields_at(spring, "", amounts) == "950.00 0.00 150.00 1 Fee"
    expect spring.json_at("other_deductions") == only_the_fee("50.00")
    expect demand_for(rosa, "2025-01/2025-03").json_at("total") == "550.00"
  })
}

test "a demand for some months has the whole file's warnings, and changes no other report" {
  with_server(() => {
    rosa = add_client_with_three_items(admin())
    _ = enter_notice(rosa, "N-4", "2025-08", "300")
    april = demand_for(rosa, "2025-04")
    expect fields_at(april, "", ["total", "unapplied"]) == "150.00 300.00"
    expect april.json_at("months_without_award") == `["2025-08"]`
    expect outstanding(rosa) == "1350.00"
  })
}

test "a demand's months have to be readable, and it's still for lawyers alone" {
  with_server(() => {
    ann = add_caseworker("ann")
    rosa = add_client_with_three_items(ann)
    for months in [
      "2025-13", "2025-06/2025-04", "1949-12", "", "2100-01", "2025-04/", "/2025-04", "2025-4",
      "2025-04-01", "2025-04/2025-05/2025-06", "%202025-04", "%00", "%ff", "null",
      "2025-04,2025-06", "2025-04&months=2025-06",
    ] {
      reply = demand_for(rosa, months)
      expect (months, reply.status(), reply.text_at("field")) == (months, 400, "months")
    }

    expect admin().get("{rosa}/demand?months").status() == 400
    expect demand_for(rosa, "2025-04%2F2025-06").json_at("total") == "950.00"

    expect ann.get("{rosa}/demand?months=2025-04").status() == 403
    expect ann.get("{rosa}/demand?months=2025-13").status() == 403
    expect demand_for("/clients/9", "2025-04").status() == 404
    expect demand_for("/clients/9", "2025-13").status() == 400
  })
}

fn is_refused(statement: sql.Statement) -> Bool {
  with db.Pool = db.new_pool(), db.Db = test_db.of_scene() {
    _ = db.execute(statement) catch _ { return true }
  }

  false
}

test "the database lets an entry be voided once, and never edited or deleted" {
  with_server(() => {
    rosa = add_client(admin())
    _ = enter_award(rosa, "2025-01", "800")
    _ = enter_notice(rosa, "N-1", "2025-01", "700")

    expect is_refused("delete from award") and is_refused("delete from notice")
    expect is_refused("update award set decided_on = '2020-01-01'")
    expect is_refused("update notice set paid = 0")
    expect is_refused("update award set voided_at = now(), voided_by = 1, periods = '[]'")
    expect is_refused("update notice set voided_at = now(), voided_by = 1, paid = 0")
    expect is_refused("update notice set voided_at = now()")

    expect not is_refused("update award set voided_at = now(), voided_by = 1")
    expect not is_refused("update notice set voided_at = now(), voided_by = 1")
    expect is_refused("update award set voided_at = null, voided_by = null")
    expect is_refused("update notice set voided_at = now()")
  })
}

test "the database lets a dispute be decided once and voided once, and never edited or deleted" {
  with_server(() => {
    (rosa, notice_id) = add_client_with_deductions(admin())
    _ = enter_dispute(rosa, notice_id, 0, "400")
    expect post_outcome(enter_dispute(rosa, notice_id, 1, "200"), "100").status() == 204
    _ = enter_dispute(rosa, notice_id, 0, "200")

    expect is_refused("delete from dispute")
    expect is_refused("update dispute set amount = 300 where id = 1")
    (too_much, less) = (`{"conceded":400.01}`, `{"conceded":1}`)
    expect is_refused("update dispute set outcome = {too_much}::jsonb where id = 1")
    expect is_refused("update dispute set outcome = {less}::jsonb where id = 2")
    expect is_refused("update dispute set voided_at = now(), voided_by = 1, outcome = null")
    expect is_refused("update dispute set voided_at = now(), voided_by = 1, grounds = 'Other'")
    expect is_refused("update dispute set voided_at = now()")

    expect not is_refused("update dispute set outcome = {less}::jsonb where id = 3")
    expect not is_refused("update dispute set voided_at = now(), voided_by = 1")
    expect is_refused("update dispute set voided_at = null, voided_by = null")
    expect is_refused("update dispute set outcome = {less}::jsonb where id = 1")
  })
}

// `file` has the steps before this one.
fn send_step(client: Str, file: model.File, step: model.Step) -> Reply {
  match step {
    :award(decision) => admin().post(
      "{client}/awards",
      json.object()
        .text("reference", "A")
        .put("decided_on", compare.date(decision.day))
        .put("periods", compare.periods(decision))
        .finish(),
    )
    :notice(letter) => post_notice(
      client,
      "N-{file.letters.size + 1}",
      "{compare.span(letter.payment)}",
      "{Money.units(letter.payment.cents)}",
      json.encode(compare.deductions(letter)),
    )
    :void_award(id) => admin().post("{client}/awards/{id}/void", "")
    :void_notice(id) => admin().post("{client}/notices/{id}/void", "")
    :dispute(new) =>
      post_dispute(client, new.notice_id, new.deduction, "{Money.units(new.cents)}", new.grounds)
    :outcome(id, conceded) => post_outcome("{client}/disputes/{id}", "{Money.units(conceded)}")
    :void_dispute(id) => admin().post("{client}/disputes/{id}/void", "")
  }
}

// The statement and the demand are the model's, and the lawyer is told all that the statement warns
// of.
fn expect_reports(client: Str, file: model.File) {
  (stated, demanded) = (admin().get("{client}/statement"), admin().get("{client}/demand"))
  compare.expect_statement(file, json.decode<Statement>(stated.body))
  compare.expect_demand(file, json.decode<Demand>(demanded.body))
  warnings = ["unapplied", "months_without_award"]
  expect fields_at(demanded, "", warnings) == fields_at(stated, "", warnings)

  for field in ["outstanding", "at_stake", "months_without_award"] {
    expect ranked(client, field) == stated.json_at(field)
  }
}

test "after each entry and each voiding, the statement, the demand and the ranking are the model's" {
  set_time_limit(120s)
  steps = model.random_steps(each(0..20))
  with_server(() => {
    rosa = add_client(admin())
    var file = model.File {}
    for step in steps {
      reply = send_step(rosa, file, step)
      if file.refused_for(step) is some(award_id) {
        expect_clash(reply, :same_day_award, award_id)
      } else {
        expect reply.status() == if step is :award(_) | :notice(_) { 201 } else { 204 }
        file.apply(step)
      }

      expect admin().get("{rosa}/awards").int_at("items.size") == file.decisions.size
      expect_reports(rosa, file)
    }
  })
}

test "after each step of a file's disputes, the reply and the three reports are the model's" {
  set_time_limit(120s)
  seed = each(0..20)
  with_server(() => {
    rosa = add_client(admin())
    var file = model.File {}
    for step in model.random_steps(seed) {
      _ = send_step(rosa, file, step)
      if file.accepts(step) { file.apply(step) }
    }

    for step in model.random_disputes(seed, file) {
      reply = send_step(rosa, file, step)
      answer = if reply.status() is 400 | 409 { refusal(reply) } else { "{reply.status()}" }
      expect answer == file.answer(step)
      if step is :dispute(new) and answer == "409 duplicate_dispute" {
        expect_clash(
          reply,
          :duplicate_dispute,
          file.repeated_by(new) else panic("the model refused it"),
        )
      }

      if file.accepts(step) { file.apply(step) }
      expect_reports(rosa, file)
    }

    // Whichever of those that may win or have won is entered again by mistake, no report changes.
    for challenge in file.standing().filter(challenge => challenge.conceded != 0) {
      expect send_step(rosa, file, :dispute(challenge)).status() == 409
    }

    expect_reports(rosa, file)

    for asked in compare.all_spans() {
      compare.expect_demand(file, json.decode<Demand>(demand_for(rosa, "{asked}").body), asked)
    }
  })
}

// The migrations of the last build whose ranking had no months without an award. The next is
// "rank_with_months_without_award".
const before_warnings = 13

// Saves a client's file as that build did.
fn save_old_file(id: Int, file: model.File) {
  with db.Pool = db.new_pool(), db.Db = test_db.of_scene() {
    _ = db.execute("""
      insert into client (id, name, caseworker_id, outstanding)
      values ({id}, 'Rosa Diaz', 1, {Money.units(file.outcomes()[0].sum())})
      """)

    for decision in file.decisions {
      _ = db.execute("""
        insert into award (client_id, reference, decided_on, periods, entered_by, voided_at)
        values ({id}, 'A', {compare.date(decision.day)}, {json.AsText(compare.periods(decision))}, 1,
          case when {decision.is_voided} then now() end)
        """)
    }

    for at, letter in file.letters {
      reference = "N-{at + 1}"
      _ = db.execute("""
        insert into notice (client_id, reference, reference_key, issued_on, months, paid, deductions,
          entered_by, voided_at)
        values ({id}, {reference}, lower({reference}), '2026-06-01', {compare.span(letter.payment)},
          {Money.units(letter.payment.cents)}, {json.AsText(compare.deductions(letter))}, 1,
          case when {letter.is_voided} then now() end)
        """)
    }
  }
}

// Starts the server on two drawn files that the earlier build saved. The scene is given client 1's.
fn with_old_files(seed: Int, scene: fn(model.File)) {
  with_saved_rows(before_warnings, [], autostart: false, () => {
    file = model.random_file(seed)
    save_old_file(1, file)
    save_old_file(2, model.random_file(seed + 1))
    start([])
    expect becomes_true(1m, () => anonymous().get("/healthz").end is :status(200))
    scene(file)
  })
}

test "the reports on files that an earlier build saved are the model's, with no new entry" {
  set_time_limit(120s)
  with_old_files(each(0..20), file => expect_reports("/clients/1", file))
}

test "whichever of a file's awards is entered again by mistake, its reports stay as they were" {
  set_time_limit(120s)
  with_old_files(each(0..20), file => {
    for decision in file.decisions.filter(decision => not decision.is_voided) {
      _ = send_step("/clients/1", file, :award(decision))
      expect_reports("/clients/1", file)
    }
  })
}

test "an earlier build's file keeps its same-day revision, and gains its warning" {
  saved: [Sql] = [
    "insert into client (name, caseworker_id, outstanding) values ('Rosa', 1, 550), ('Sam', 1, 0)",
    """
      insert into award (client_id, reference, decided_on, periods, entered_by) values
        (1, 'A', '2025-09-01', '[\{"months":"2025-01/2025-03","monthly":800.00}]', 1),
        (1, 'B', '2025-09-01', '[\{"months":"2025-02","monthly":950.00}]', 1)
      """,
    """
      insert into notice
        (client_id, reference, reference_key, issued_on, months, paid, deductions, entered_by)
      values (1, 'N-1', 'n-1', '2025-10-01', '2025-01/2025-04', 2000, '[]', 1),
        (2, 'N-1', 'n-1', '2025-10-01', '2025-01/2099-12', 5, '[]', 1),
        (2, 'N-2', 'n-2', '2025-10-01', '1950-01/2024-12', 0, '[]', 1)
      """,
  ]

  with_saved_rows(before_warnings, saved, () => {
    rosa = "/clients/1"
    expect fields_at(admin().get("{rosa}/statement"), "months.1.", ["month", "awarded"])
      == "2025-02 950.00"
    expect outstanding(rosa) == "550.00" and months_without_award(rosa) == `["2025-04"]`
    expect outstanding_and_at_stake(rosa) == "550.00 0.00" and total_conceded(rosa) == "0.00"
    expect ranked_names("order=with_disputes") == "Rosa Sam"
    expect admin().get("/ranking").json_at("items.1.months_without_award") == `["1950-01/2099-12"]`
  })
}

// Two files as an earlier build saved them, with entries that would now be refused.
const refused_now: [Sql] = [
  "insert into account (name, role) values ('-', 'caseworker')",
  """
    insert into client (name, caseworker_id, outstanding, at_stake)
    values (chr(8203), 1, 1200, 0), ('Sam', 2, 0, 200)
    """,
  """
    insert into award (client_id, reference, decided_on, periods, entered_by)
    select id, '-', '2025-09-01', '[\{"months":"2025-01/2025-03","monthly":800.00}]', 1 from client
    """,
  """
    insert into notice
      (client_id, reference, reference_key, issued_on, months, paid, deductions, entered_by)
    select client_id, reference, lower(reference), '2025-10-01', '2025-01/2025-03', paid,
      deductions::jsonb, 1
    from (values (1, 'N-1', 1000, '[\{"reason":"Fee","amount":200.00}]'), (1, 'N - 1', 100, '[]'),
      (1, '?', 100, '[]'), (2, 'N-1', 2000, '[\{"reason":"?","amount":400.00}]'))
      as entered (client_id, reference, paid, deductions)
    """,
  """
    insert into dispute (client_id, notice_id, deduction, amount, grounds, entered_by, outcome)
    select 1, 1, 0, 100, 'Waived', 1,
      '\{"decided_on":"2025-12-01","conceded":100.00,"entered_by":1,"entered_at":"2025-12-01T09:00:00Z"}'
    from generate_series(1, 2)
    """,
  """
    insert into dispute (client_id, notice_id, deduction, amount, grounds, entered_by)
    values (2, 4, 0, 100, '?', 1), (2, 4, 0, 50, 'Waived', 1), (2, 4, 0, 50, 'waived.', 1)
    """,
]

// One field of each item in a list.
fn listed_values(path: Str, field: Str) -> List<Text> {
  reply = admin().get(path)
  List.filled_by(reply.int_at("items.size"), at => reply.text_at("items.{at}.{field}"))
}

test "what's on file is listed and counted as before, even if it would now be refused" {
  with_saved_rows(all_migrations, refused_now, () => {
    (rosa, sam) = ("/clients/1", "/clients/2")
    expect listed_values("/accounts", "name") == ["admin", "-"]
    expect listed_values("/clients", "name") == ["\u{200b}", "Sam"]
    expect listed_values("{rosa}/awards", "reference") == ["-"]
    expect listed_values("{rosa}/notices", "reference") == ["N-1", "N - 1", "?"]
    expect listed_values("{rosa}/disputes", "grounds") == ["Waived", "Waived"]
    expect outstanding_and_at_stake(rosa) == "1200.00 0.00" and total_conceded(rosa) == "200.00"

    expect_clash(post_notice(rosa, "n1", "2025-01/2025-03", "100"), :duplicate_notice, 1)
    expect post_notice(rosa, "N-2", "2025-01/2025-03", "100").status() == 201
    expect outstanding(rosa) == "1100.00"

    shown = ["at_stake", "disputes.0.grounds", "disputes.0.deducted_for"]
    expect fields_at(admin().get("{sam}/demand"), "", shown) == "200.00 ? ?"
    expect_clash(post_dispute(sam, 4, 0, "50", "WAIVED"), :duplicate_dispute, 4)
    expect post_outcome("{sam}/disputes/5", "50").status() == 204
    expect admin().post("{sam}/disputes/4/void", "").status() == 204
    expect_clash(post_dispute(sam, 4, 0, "50", "WAIVED"), :duplicate_dispute, 5)
  })
}

// The first is left open, and the second is decided.
fn add_two_disputes(client: Str, notice_id: Int, grounds: Str) {
  ids = ["100", "99"].map(
    amount => post_dispute(client, notice_id, 0, amount, grounds).int_at("id")
  )
  expect post_outcome("{client}/disputes/{ids[1]}", "50").status() == 204
}

fn set_up_caseworker(name: Str) -> Customer {
  user = add_caseworker(name)
  client = add_client(user, "{name}'s client")
  _ = add_client(user, "{name}'s other client")
  for number in 1..=2 {
    body = award_body(
      "2025-01/2025-06",
      "800",
      decided_on: "2026-05-1{number}",
      reference: "{name} {number}",
    )
    _ = user.post("{client}/awards", body)
    letter = notice_body("{name} {number}", "2025-01/2025-02", "100", overpayment_and_fee)
    notice_id = user.post("{client}/notices", letter).int_at("id")

    // The first notice has no dispute, so that it can be voided.
    if number == 2 { add_two_disputes(client, notice_id, "{name}'s grounds") }
  }

  for list in ["/clients", "{client}/awards", "{client}/notices", "{client}/disputes"] {
    _ = user.get("{list}?after={user.get("{list}?limit=1").text_at("next")}")
  }

  Customer {
    people: [user],
    staff: [admin()],
    staff_only: [
      "/accounts/*",
      "/ranking",
      "/clients/:id/demand",
      "/clients/:id/caseworker",
      "POST /clients/:id/disputes/*",
    ],
  }
}

// This finds each route by itself, including any that's added later.
test "each route keeps caseworkers' clients apart" {
  set_time_limit(10m)
  access_test.run(with_server, set_up_caseworker)
}

// Returns Ann, Bo and the path of Ann's client. Bo has a client too, with an award and a notice.
fn set_up_colleagues() -> (TestClient, TestClient, Text) {
  (ann, bo) = (add_caseworker("ann"), add_caseworker("bo"))
  (rosa, sam) = (add_client(ann), add_client(bo, "Sam Okoro"))
  _ = bo.post("{sam}/awards", award_body("2025-01/2025-06", "700"))
  _ = bo.post("{sam}/notices", notice_body("N-1", "2025-01", "100"))
  (ann, bo, rosa)
}

fn add_secrets(user: TestClient, client: Str, name: Str, reference: Str, amount: Str) -> Reply {
  _ = add_client(user, name)
  expect user.post("{client}/awards", award_body("2025-01/2025-06", amount)).status() == 201
  body = notice_body(reference, "2025-01/2025-02", amount, overpayment_and_fee)
  reply = user.post("{client}/notices", body)
  add_two_disputes(client, reply.int_at("id"), grounds: name)
  reply
}

test "nothing that a caseworker is sent depends on what another's files say" {
  set_time_limit(10m)
  two_worlds.run(with_server, worlds => {
    (ann, bo, rosa) = set_up_colleagues()
    _ = worlds.secretly_either(
      owner: ann,
      outsiders: [bo, anonymous()],
      () => add_secrets(ann, rosa, "Ida Novak", "N-2", "800"),
      () => add_secrets(ann, rosa, "Uma Patel", "N-3", "950"),
    )
    _ = bo.post("/clients/2/notices", notice_body("N-2", "2025-01", "100"))
  })
}

// Ids are numbered across the clinic, so a new one shows how many came before it (README.md).
const routes_that_number: [Str] = [
  "POST /clients",
  "POST /clients/:id/awards",
  "POST /clients/:id/notices",
]

test "only a new id shows that another caseworker has added anything" {
  set_time_limit(10m)
  two_worlds.run(with_server, except: routes_that_number, worlds => {
    (ann, bo, rosa) = set_up_colleagues()
    _ = worlds.secretly(
      owner: ann,
      outsiders: [bo, anonymous()],
      () => add_secrets(ann, rosa, "Ida Novak", "N-2", "800"),
    )
  })
}

test "no run of requests gets a 500" (seed: request_search.Seed) {
  set_time_limit(10m)
  request_search.run(with_server, seed, set_up_caseworker)
}
