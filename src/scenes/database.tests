// What the database refuses by itself, and how the rows that earlier builds saved are read.
import json
import sql
import server/db
import server/scenarios { anonymous, becomes_true, start }
import server/test_db
import ../compare
import ../main { all_migrations, with_saved_rows, with_server }
import ../model
import ../money { Money }
import ./clinic {
  add_client, add_client_with_deductions, admin, enter_award, enter_dispute, enter_notice,
  expect_clash, fields_at, listed_values, months_without_award, outstanding,
  outstanding_and_at_stake, post_dispute, post_notice, post_outcome, ranked_names, total_conceded,
  with_token,
}
import ./drawn_files { expect_reports, send_step }

with main

// ## Its own rules

fn is_refused(statement: sql.Statement) -> Bool {
  with db.Pool = db.new_pool(), db.Db = test_db.of_scene() {
    _ = db.execute(statement) catch _ { return true }
  }

  false
}

test "the database lets an entry be voided once, and never edited or deleted" {
  with_server(() => {
    rosa = add_client(admin())
    _ = enter_award(rosa, "2025-01", "800")
    _ = enter_notice(rosa, "N-1", "2025-01", "700")

    expect is_refused("delete from award") and is_refused("delete from notice")
    expect is_refused("update award set decided_on = '2020-01-01'")
    expect is_refused("update notice set paid = 0")
    expect is_refused("update award set voided_at = now(), voided_by = 1, periods = '[]'")
    expect is_refused("update notice set voided_at = now(), voided_by = 1, paid = 0")
    expect is_refused("update notice set voided_at = now()")

    expect not is_refused("update award set voided_at = now(), voided_by = 1")
    expect not is_refused("update notice set voided_at = now(), voided_by = 1")
    expect is_refused("update award set voided_at = null, voided_by = null")
    expect is_refused("update notice set voided_at = now()")
  })
}

test "the database lets a dispute be decided once and voided once, and never edited or deleted" {
  with_server(() => {
    (rosa, notice_id) = add_client_with_deductions(admin())
    _ = enter_dispute(rosa, notice_id, 0, "400")
    expect post_outcome(enter_dispute(rosa, notice_id, 1, "200"), "100").status() == 204
    _ = enter_dispute(rosa, notice_id, 0, "200")

    expect is_refused("delete from dispute")
    expect is_refused("update dispute set amount = 300 where id = 1")
    (too_much, less) = (`{"conceded":400.01}`, `{"conceded":1}`)
    expect is_refused("update dispute set outcome = {too_much}::jsonb where id = 1")
    expect is_refused("update dispute set outcome = {less}::jsonb where id = 2")
    expect is_refused("update dispute set voided_at = now(), voided_by = 1, outcome = null")
    expect is_refused("update dispute set voided_at = now(), voided_by = 1, grounds = 'Other'")
    expect is_refused("update dispute set voided_at = now()")

    expect not is_refused("update dispute set outcome = {less}::jsonb where id = 3")
    expect not is_refused("update dispute set voided_at = now(), voided_by = 1")
    expect is_refused("update dispute set voided_at = null, voided_by = null")
    expect is_refused("update dispute set outcome = {less}::jsonb where id = 1")
  })
}

// ## From before the admin's token was only a setting

// The migrations of the last build that could store a token for the admin. The next is
// "admin_has_no_stored_token".
const before_admin_setting = 12

test "a token that an earlier build issued for the admin stops working, and the others go on" {
  issued: [Sql] = [
    "insert into account (name, role) values ('ann', 'caseworker')",
    "update account set token_hash = sha256(convert_to('the token of ' || name, 'utf8'))",
  ]

  with_saved_rows(before_admin_setting, issued, () => {
    expect with_token("eve", "the token of admin").get("/clients").status() == 401
    expect with_token("ann", "the token of ann").get("/clients").status() == 200
    expect admin().get("/clients").status() == 200
  })
}

// ## From before the ranking warned of a missing award

// The migrations of the last build whose ranking had no months without an award. The next is
// "rank_with_months_without_award".
const before_warnings = 13

// Saves a client's file as that build did.
fn save_old_file(id: Int, file: model.File) {
  with db.Pool = db.new_pool(), db.Db = test_db.of_scene() {
    _ = db.execute("""
      insert into client (id, name, caseworker_id, outstanding)
      values ({id}, 'Rosa Diaz', 1, {Money.units(file.outcomes()[0].sum())})
      """)

    for award in file.awards {
      _ = db.execute("""
        insert into award (client_id, reference, decided_on, periods, entered_by, voided_at)
        values ({id}, 'A', {compare.date(award.day)}, {json.AsText(compare.periods(award))}, 1,
          case when {award.is_voided} then now() end)
        """)
    }

    for at, notice in file.notices {
      reference = "N-{at + 1}"
      _ = db.execute("""
        insert into notice (client_id, reference, reference_key, issued_on, months, paid, deductions,
          entered_by, voided_at)
        values ({id}, {reference}, lower({reference}), '2026-06-01', {compare.span(notice.payment)},
          {Money.units(notice.payment.cents)}, {json.AsText(compare.deductions(notice))}, 1,
          case when {notice.is_voided} then now() end)
        """)
    }
  }
}

// Starts the server on two drawn files that the earlier build saved. The scene is given client 1's.
fn with_old_files(seed: Int, scene: fn(model.File)) {
  with_saved_rows(before_warnings, [], autostart: false, () => {
    file = model.random_file(seed)
    save_old_file(1, file)
    save_old_file(2, model.random_file(seed + 1))
    start([])
    expect becomes_true(1m, () => anonymous().get("/healthz").end is :status(200))
    scene(file)
  })
}

test "the reports on files that an earlier build saved are the model's, with no new entry" {
  set_time_limit(120s)
  with_old_files(each(0..20), file => expect_reports("/clients/1", file))
}

test "whichever of a file's awards is entered again by mistake, its reports stay as they were" {
  set_time_limit(120s)
  with_old_files(each(0..20), file => {
    for award in file.awards.filter(award => not award.is_voided) {
      _ = send_step("/clients/1", file, :award(award))
      expect_reports("/clients/1", file)
    }
  })
}

test "an earlier build's file keeps its same-day revision, and gains its warning" {
  saved: [Sql] = [
    "insert into client (name, caseworker_id, outstanding) values ('Rosa', 1, 550), ('Sam', 1, 0)",
    """
      insert into award (client_id, reference, decided_on, periods, entered_by) values
        (1, 'A', '2025-09-01', '[\{"months":"2025-01/2025-03","monthly":800.00}]', 1),
        (1, 'B', '2025-09-01', '[\{"months":"2025-02","monthly":950.00}]', 1)
      """,
    """
      insert into notice
        (client_id, reference, reference_key, issued_on, months, paid, deductions, entered_by)
      values (1, 'N-1', 'n-1', '2025-10-01', '2025-01/2025-04', 2000, '[]', 1),
        (2, 'N-1', 'n-1', '2025-10-01', '2025-01/2099-12', 5, '[]', 1),
        (2, 'N-2', 'n-2', '2025-10-01', '1950-01/2024-12', 0, '[]', 1)
      """,
  ]

  with_saved_rows(before_warnings, saved, () => {
    rosa = "/clients/1"
    expect fields_at(admin().get("{rosa}/statement"), "months.1.", ["month", "awarded"])
      == "2025-02 950.00"
    expect outstanding(rosa) == "550.00" and months_without_award(rosa) == `["2025-04"]`
    expect outstanding_and_at_stake(rosa) == "550.00 0.00" and total_conceded(rosa) == "0.00"
    expect ranked_names("order=with_disputes") == "Rosa Sam"
    expect admin().get("/ranking").json_at("items.1.months_without_award") == `["1950-01/2099-12"]`
  })
}

// ## Entries that would now be refused

// Two files as an earlier build saved them, with entries that would now be refused.
const refused_now: [Sql] = [
  "insert into account (name, role) values ('-', 'caseworker')",
  """
    insert into client (name, caseworker_id, outstanding, at_stake)
    values (chr(8203), 1, 1200, 0), ('Sam', 2, 0, 200)
    """,
  """
    insert into award (client_id, reference, decided_on, periods, entered_by)
    select id, '-', '2025-09-01', '[\{"months":"2025-01/2025-03","monthly":800.00}]', 1 from client
    """,
  """
    insert into notice
      (client_id, reference, reference_key, issued_on, months, paid, deductions, entered_by)
    select client_id, reference, lower(reference), '2025-10-01', '2025-01/2025-03', paid,
      deductions::jsonb, 1
    from (values (1, 'N-1', 1000, '[\{"reason":"Fee","amount":200.00}]'), (1, 'N - 1', 100, '[]'),
      (1, '?', 100, '[]'), (2, 'N-1', 2000, '[\{"reason":"?","amount":400.00}]'))
      as entered (client_id, reference, paid, deductions)
    """,
  """
    insert into dispute (client_id, notice_id, deduction, amount, grounds, entered_by, outcome)
    select 1, 1, 0, 100, 'Waived', 1,
      '\{"decided_on":"2025-12-01","conceded":100.00,"entered_by":1,"entered_at":"2025-12-01T09:00:00Z"}'
    from generate_series(1, 2)
    """,
  """
    insert into dispute (client_id, notice_id, deduction, amount, grounds, entered_by)
    values (2, 4, 0, 100, '?', 1), (2, 4, 0, 50, 'Waived', 1), (2, 4, 0, 50, 'waived.', 1)
    """,
]

test "what's on file is listed and counted as before, even if it would now be refused" {
  with_saved_rows(all_migrations, refused_now, () => {
    (rosa, sam) = ("/clients/1", "/clients/2")
    expect listed_values("/accounts", "name") == ["admin", "-"]
    expect listed_values("/clients", "name") == ["\u{200b}", "Sam"]
    expect listed_values("{rosa}/awards", "reference") == ["-"]
    expect listed_values("{rosa}/notices", "reference") == ["N-1", "N - 1", "?"]
    expect listed_values("{rosa}/disputes", "grounds") == ["Waived", "Waived"]
    expect outstanding_and_at_stake(rosa) == "1200.00 0.00" and total_conceded(rosa) == "200.00"

    expect_clash(post_notice(rosa, "n1", "2025-01/2025-03", "100"), :duplicate_notice, 1)
    expect post_notice(rosa, "N-2", "2025-01/2025-03", "100").status() == 201
    expect outstanding(rosa) == "1100.00"

    shown = ["at_stake", "disputes.0.grounds", "disputes.0.deducted_for"]
    expect fields_at(admin().get("{sam}/demand"), "", shown) == "200.00 ? ?"
    expect_clash(post_dispute(sam, 4, 0, "50", "WAIVED"), :duplicate_dispute, 4)
    expect post_outcome("{sam}/disputes/5", "50").status() == 204
    expect admin().post("{sam}/disputes/4/void", "").status() == 204
    expect_clash(post_dispute(sam, 4, 0, "50", "WAIVED"), :duplicate_dispute, 5)
  })
}
