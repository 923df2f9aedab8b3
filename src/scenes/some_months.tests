// A demand for some months.
import json
import server/scenarios { TestClient }
import ../main { with_server }
import ./clinic {
  add_awarded_client, add_caseworker, add_client, admin, demand_for, enter_award, enter_dispute,
  enter_notice, fields_at, month_lines, outstanding, post_outcome,
}

with main

// Its demand has 400.00 for 2025-01/2025-03, 150.00 for April and 800.00 for June, and May is
// settled. Returns the client's path. The notices have the ids 1 to 3, and the first has a fee
// of 200.
fn add_client_with_three_items(user: TestClient) -> Text {
  client = add_client(user)
  _ = enter_award(client, "2025-01/2025-06", "800", decided_on: "2025-09-01")
  _ = enter_notice(client, "N-1", "2025-01/2025-03", "1800", `[{"reason":"Fee","amount":200}]`)
  _ = enter_notice(client, "N-2", "2025-04", "650")
  _ = enter_notice(client, "N-3", "2025-05", "800")
  client
}

fn only_the_fee(amount: Str) -> Text {
  `[{"notice_id":1,"reference":"N-1","months":"2025-01/2025-03","amount":`
    + amount
    + `,"deducted_for":"Fee"}]`
}

// ## Its items and its total

test "a demand for some months has their items, and lists the other months' deductions apart" {
  with_server(() => {
    rosa = add_client_with_three_items(admin())
    winter = demand_for(rosa, "2025-01/2025-03")
    expect fields_at(winter, "", ["months", "total", "items.size", "other_deductions"])
      == "2025-01/2025-03 400.00 1 []"
    expect month_lines(winter, "items.0.months")
      == ["01", "02", "03"].map(month => "2025-{month} 800.00 0.00 400.00 uncertain")
    amounts = ["awarded", "credits.size", "credits.0.amount", "credits.1.amount"]
    expect fields_at(winter, "items.0.", amounts) == "2400.00 2 1800.00 200.00"

    spring = demand_for(rosa, "2025-04/2025-06")
    expect fields_at(spring, "", ["total", "items.size"]) == "950.00 2"
    shown = ["months.size", "months.0.month", "owed", "credits.size"]
    expect fields_at(spring, "items.0.", shown) == "1 2025-04 150.00 1"
    expect spring.text_at("items.0.credits.0.reference") == "N-2"
    expect fields_at(spring, "items.1.", shown) == "1 2025-06 800.00 0"
    expect spring.json_at("other_deductions") == only_the_fee("200.00")
  })
}

test "a demand may be for one month, or for months in which nothing is owed" {
  with_server(() => {
    rosa = add_client_with_three_items(admin())
    april = demand_for(rosa, "2025-04")
    expect fields_at(april, "", ["months", "total", "items.size"]) == "2025-04 150.00 1"
    expect demand_for(rosa, "2025-04/2025-04").body == april.body

    for months in ["2025-05", "2030-01/2030-12"] {
      found = demand_for(rosa, months)
      expect fields_at(found, "", ["months", "total", "items"]) == "{months} 0.00 []"
      expect found.json_at("other_deductions") == only_the_fee("200.00")
    }
  })
}

test "a demand for every awarded month is the whole demand, and says which months were asked for" {
  with_server(() => {
    rosa = add_client_with_three_items(admin())
    whole = admin().get("{rosa}/demand")
    expect whole.json_at("total") == "1350.00"
    expect not json.parse(whole.body).root().entries().any(field => field.name == "months")

    for months in ["2025-01/2025-06", "1950-01/2099-12"] {
      expect demand_for(rosa, months).body
        == whole.body
          .replace(`"total":`, `"months":"` + months + `","total":`)
          .replace(`"other_deductions":`, `"split_items":[],"other_deductions":`)
    }
  })
}

test "a demand that splits a notice's months asks for nothing that the notice may have paid" {
  with_server(() => {
    rosa = add_client_with_three_items(admin())

    // N-1 is 400.00 short, but that may all be in a month that wasn't asked for.
    for months in ["2025-01", "2025-01/2025-02", "2025-02/2025-03"] {
      found = demand_for(rosa, months)
      expect fields_at(found, "", ["total", "items"]) == "0.00 []"
      expect found.json_at("other_deductions") == only_the_fee("200.00")
    }

    // What March can't use of it does nothing for April.
    expect fields_at(demand_for(rosa, "2025-03/2025-04"), "", ["total", "items.size"]) == "150.00 1"

    // Now all of it is too little for two months. They're still shown as the statement shows them.
    _ = enter_award(rosa, "2025-01/2025-03", "1100", decided_on: "2025-09-02")
    found = demand_for(rosa, "2025-02/2025-03")
    expect fields_at(found, "", ["total", "items.size", "other_deductions"]) == "200.00 1 []"
    amounts = ["awarded", "owed", "credits.size", "credits.0.amount", "credits.1.amount"]
    expect fields_at(found, "items.0.", amounts) == "2200.00 200.00 2 1800.00 200.00"
    expect month_lines(found, "items.0.months")
      == ["02", "03"].map(month => "2025-{month} 1100.00 0.00 1100.00 uncertain")
  })
}

test "a demand for some months follows revisions and voidings" {
  with_server(() => {
    rosa = add_client_with_three_items(admin())
    revision = enter_award(rosa, "2025-05/2025-06", "900", decided_on: "2025-09-02")
    found = demand_for(rosa, "2025-04/2025-05")
    expect fields_at(found, "", ["total", "items.size"]) == "250.00 2"
    shown = ["owed", "months.0.month", "months.0.award_id"]
    expect fields_at(found, "items.0.", shown) == "150.00 2025-04 1"
    expect fields_at(found, "items.1.", shown) == "100.00 2025-05 {revision}"

    expect admin().post("{rosa}/notices/2/void", "").status() == 204
    expect demand_for(rosa, "2025-04/2025-05").json_at("total") == "900.00"
  })
}

// ## The items that it splits

test "a demand for some months lists the whole demand's items that it splits" {
  with_server(() => {
    rosa = add_client(admin())
    _ = enter_award(rosa, "2025-01/2025-07", "800", decided_on: "2025-09-01")
    _ = enter_notice(rosa, "N-1", "2025-01/2025-04", "1000")
    _ = enter_notice(rosa, "N-2", "2025-05/2025-06", "1000")
    whole = admin().get("{rosa}/demand")
    expect whole.json_at("total") == "3600.00" and not whole.contains("split_items")

    first = `{"months":"2025-01/2025-04","owed":2200.00}`
    second = `{"months":"2025-05/2025-06","owed":600.00}`
    for (months, shown) in [
      ("2025-01", "0.00 [{first}]"),
      ("2025-03/2025-07", "2000.00 [{first}]"),
      ("2025-04/2025-05", "0.00 [{first},{second}]"),
      ("2025-01/2025-04", "2200.00 []"),
      ("2025-07", "800.00 []"),
      ("2030-01", "0.00 []"),
    ] {
      found = demand_for(rosa, months)
      expect "{found.json_at("total")} {found.json_at("split_items")}" == shown
    }
  })
}

test "an item isn't split by a settled month that lies between its months" {
  with_server(() => {
    rosa = add_awarded_client(admin())
    _ = enter_notice(rosa, "N-1", "2025-01/2025-03", "1000")
    _ = enter_notice(rosa, "N-2", "2025-02", "800")
    expect demand_for(rosa, "2025-02").json_at("split_items") == "[]"
    expect demand_for(rosa, "2025-02/2025-03").json_at("split_items")
      == `[{"months":"2025-01/2025-03","owed":600.00}]`
  })
}

// ## What it has of the whole file

test "a demand for some months has the whole file's disputes" {
  with_server(() => {
    rosa = add_client_with_three_items(admin())
    disputed = enter_dispute(rosa, 1, 0, "200")
    amounts = ["total", "at_stake", "conceded", "disputes.size", "disputes.0.deducted_for"]
    expect fields_at(demand_for(rosa, "2025-04/2025-06"), "", amounts) == "950.00 200.00 0.00 1 Fee"

    expect post_outcome(disputed, "150").status() == 204
    spring = demand_for(rosa, "2025-04/2025-06")
    expect fields_at(spring, "", amounts) == "950.00 0.00 150.00 1 Fee"
    expect spring.json_at("other_deductions") == only_the_fee("50.00")
    expect demand_for(rosa, "2025-01/2025-03").json_at("total") == "550.00"
  })
}

test "a demand for some months has the whole file's warnings, and changes no other report" {
  with_server(() => {
    rosa = add_client_with_three_items(admin())
    _ = enter_notice(rosa, "N-4", "2025-08", "300")
    april = demand_for(rosa, "2025-04")
    expect fields_at(april, "", ["total", "unapplied"]) == "150.00 300.00"
    expect april.json_at("months_without_award") == `["2025-08"]`
    expect outstanding(rosa) == "1350.00"
  })
}

// ## Asking for it

test "a demand's months have to be readable, and it's still for lawyers alone" {
  with_server(() => {
    ann = add_caseworker("ann")
    rosa = add_client_with_three_items(ann)
    for months in [
      "2025-13", "2025-06/2025-04", "1949-12", "", "2100-01", "2025-04/", "/2025-04", "2025-4",
      "2025-04-01", "2025-04/2025-05/2025-06", "%202025-04", "%00", "%ff", "null",
      "2025-04,2025-06", "2025-04&months=2025-06",
    ] {
      reply = demand_for(rosa, months)
      expect (months, reply.status(), reply.text_at("field")) == (months, 400, "months")
    }

    expect admin().get("{rosa}/demand?months").status() == 400
    expect demand_for(rosa, "2025-04%2F2025-06").json_at("total") == "950.00"

    expect ann.get("{rosa}/demand?months=2025-04").status() == 403
    expect ann.get("{rosa}/demand?months=2025-13").status() == 403
    expect demand_for("/clients/9", "2025-04").status() == 404
    expect demand_for("/clients/9", "2025-13").status() == 400
  })
}

test "an unknown query field is ignored, so a misspelled `months` gets the whole report" {
  with_server(() => {
    rosa = add_awarded_client(admin())
    _ = enter_notice(rosa, "N-1", "2025-01/2025-03", "1000")
    found = admin().get("{rosa}/demand?month=2025-01")
    expect found.status() == 200 and found.json_at("total") == "1400.00"
    expect found.body == admin().get("{rosa}/demand").body
    expect not json.parse(found.body)
      .root()
      .entries()
      .any(field => field.name is "months" | "split_items")
    expect admin().get("{rosa}/statement?months=2025-01").body
      == admin().get("{rosa}/statement").body
  })
}
