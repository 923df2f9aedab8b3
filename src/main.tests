// These tests run the real server beside an empty database, on a simulated network and clock.
import json
import sql
import server/access_test { Customer }
import server/db
import server/request_search
import server/scenarios { Reply, TestClient, anonymous, becomes_true, start }
import server/test_db
import server/two_worlds
import ./compare
import ./demand { Demand }
import ./model
import ./money { Money }
import ./statement { Statement }
import ./scenes/clinic {
  add_caseworker, add_client, add_client_with_deductions, admin, award_body, demand_for,
  enter_award, enter_dispute, enter_notice, expect_clash, fields_at, months_without_award,
  notice_body, outstanding, outstanding_and_at_stake, overpayment_and_fee, post_dispute,
  post_notice, post_outcome, ranked, ranked_names, refusal, total_conceded, with_token,
}

with main

// The migrations of the last build that could store a token for the admin. The next is
// "admin_has_no_stored_token".
const before_admin_setting = 12

test "a token that an earlier build issued for the admin stops working, and the others go on" {
  issued: [Sql] = [
    "insert into account (name, role) values ('ann', 'caseworker')",
    "update account set token_hash = sha256(convert_to('the token of ' || name, 'utf8'))",
  ]

  with_saved_rows(before_admin_setting, issued, () => {
    expect with_token("eve", "the token of admin").get("/clients").status() == 401
    expect with_token("ann", "the token of ann").get("/clients").status() == 200
    expect admin().get("/clients").status() == 200
  })
}

fn is_refused(statement: sql.Statement) -> Bool {
  with db.Pool = db.new_pool(), db.Db = test_db.of_scene() {
    _ = db.execute(statement) catch _ { return true }
  }

  false
}

test "the database lets an entry be voided once, and never edited or deleted" {
  with_server(() => {
    rosa = add_client(admin())
    _ = enter_award(rosa, "2025-01", "800")
    _ = enter_notice(rosa, "N-1", "2025-01", "700")

    expect is_refused("delete from award") and is_refused("delete from notice")
    expect is_refused("update award set decided_on = '2020-01-01'")
    expect is_refused("update notice set paid = 0")
    expect is_refused("update award set voided_at = now(), voided_by = 1, periods = '[]'")
    expect is_refused("update notice set voided_at = now(), voided_by = 1, paid = 0")
    expect is_refused("update notice set voided_at = now()")

    expect not is_refused("update award set voided_at = now(), voided_by = 1")
    expect not is_refused("update notice set voided_at = now(), voided_by = 1")
    expect is_refused("update award set voided_at = null, voided_by = null")
    expect is_refused("update notice set voided_at = now()")
  })
}

test "the database lets a dispute be decided once and voided once, and never edited or deleted" {
  with_server(() => {
    (rosa, notice_id) = add_client_with_deductions(admin())
    _ = enter_dispute(rosa, notice_id, 0, "400")
    expect post_outcome(enter_dispute(rosa, notice_id, 1, "200"), "100").status() == 204
    _ = enter_dispute(rosa, notice_id, 0, "200")

    expect is_refused("delete from dispute")
    expect is_refused("update dispute set amount = 300 where id = 1")
    (too_much, less) = (`{"conceded":400.01}`, `{"conceded":1}`)
    expect is_refused("update dispute set outcome = {too_much}::jsonb where id = 1")
    expect is_refused("update dispute set outcome = {less}::jsonb where id = 2")
    expect is_refused("update dispute set voided_at = now(), voided_by = 1, outcome = null")
    expect is_refused("update dispute set voided_at = now(), voided_by = 1, grounds = 'Other'")
    expect is_refused("update dispute set voided_at = now()")

    expect not is_refused("update dispute set outcome = {less}::jsonb where id = 3")
    expect not is_refused("update dispute set voided_at = now(), voided_by = 1")
    expect is_refused("update dispute set voided_at = null, voided_by = null")
    expect is_refused("update dispute set outcome = {less}::jsonb where id = 1")
  })
}

// `file` has the steps before this one.
fn send_step(client: Str, file: model.File, step: model.Step) -> Reply {
  match step {
    :award(decision) => admin().post(
      "{client}/awards",
      json.object()
        .text("reference", "A")
        .put("decided_on", compare.date(decision.day))
        .put("periods", compare.periods(decision))
        .finish(),
    )
    :notice(letter) => post_notice(
      client,
      "N-{file.letters.size + 1}",
      "{compare.span(letter.payment)}",
      "{Money.units(letter.payment.cents)}",
      json.encode(compare.deductions(letter)),
    )
    :void_award(id) => admin().post("{client}/awards/{id}/void", "")
    :void_notice(id) => admin().post("{client}/notices/{id}/void", "")
    :dispute(new) =>
      post_dispute(client, new.notice_id, new.deduction, "{Money.units(new.cents)}", new.grounds)
    :outcome(id, conceded) => post_outcome("{client}/disputes/{id}", "{Money.units(conceded)}")
    :void_dispute(id) => admin().post("{client}/disputes/{id}/void", "")
  }
}

// The statement and the demand are the model's, and the lawyer is told all that the statement warns
// of.
fn expect_reports(client: Str, file: model.File) {
  (stated, demanded) = (admin().get("{client}/statement"), admin().get("{client}/demand"))
  compare.expect_statement(file, json.decode<Statement>(stated.body))
  compare.expect_demand(file, json.decode<Demand>(demanded.body))
  warnings = ["unapplied", "months_without_award"]
  expect fields_at(demanded, "", warnings) == fields_at(stated, "", warnings)

  for field in ["outstanding", "at_stake", "months_without_award"] {
    expect ranked(client, field) == stated.json_at(field)
  }
}

test "after each entry and each voiding, the statement, the demand and the ranking are the model's" {
  set_time_limit(120s)
  steps = model.random_steps(each(0..20))
  with_server(() => {
    rosa = add_client(admin())
    var file = model.File {}
    for step in steps {
      reply = send_step(rosa, file, step)
      if file.refused_for(step) is some(award_id) {
        expect_clash(reply, :same_day_award, award_id)
      } else {
        expect reply.status() == if step is :award(_) | :notice(_) { 201 } else { 204 }
        file.apply(step)
      }

      expect admin().get("{rosa}/awards").int_at("items.size") == file.decisions.size
      expect_reports(rosa, file)
    }
  })
}

test "after each step of a file's disputes, the reply and the three reports are the model's" {
  set_time_limit(120s)
  seed = each(0..20)
  with_server(() => {
    rosa = add_client(admin())
    var file = model.File {}
    for step in model.random_steps(seed) {
      _ = send_step(rosa, file, step)
      if file.accepts(step) { file.apply(step) }
    }

    for step in model.random_disputes(seed, file) {
      reply = send_step(rosa, file, step)
      answer = if reply.status() is 400 | 409 { refusal(reply) } else { "{reply.status()}" }
      expect answer == file.answer(step)
      if step is :dispute(new) and answer == "409 duplicate_dispute" {
        expect_clash(
          reply,
          :duplicate_dispute,
          file.repeated_by(new) else panic("the model refused it"),
        )
      }

      if file.accepts(step) { file.apply(step) }
      expect_reports(rosa, file)
    }

    // Whichever of those that may win or have won is entered again by mistake, no report changes.
    for challenge in file.standing().filter(challenge => challenge.conceded != 0) {
      expect send_step(rosa, file, :dispute(challenge)).status() == 409
    }

    expect_reports(rosa, file)

    for asked in compare.all_spans() {
      compare.expect_demand(file, json.decode<Demand>(demand_for(rosa, "{asked}").body), asked)
    }
  })
}

// The migrations of the last build whose ranking had no months without an award. The next is
// "rank_with_months_without_award".
const before_warnings = 13

// Saves a client's file as that build did.
fn save_old_file(id: Int, file: model.File) {
  with db.Pool = db.new_pool(), db.Db = test_db.of_scene() {
    _ = db.execute("""
      insert into client (id, name, caseworker_id, outstanding)
      values ({id}, 'Rosa Diaz', 1, {Money.units(file.outcomes()[0].sum())})
      """)

    for decision in file.decisions {
      _ = db.execute("""
        insert into award (client_id, reference, decided_on, periods, entered_by, voided_at)
        values ({id}, 'A', {compare.date(decision.day)}, {json.AsText(compare.periods(decision))}, 1,
          case when {decision.is_voided} then now() end)
        """)
    }

    for at, letter in file.letters {
      reference = "N-{at + 1}"
      _ = db.execute("""
        insert into notice (client_id, reference, reference_key, issued_on, months, paid, deductions,
          entered_by, voided_at)
        values ({id}, {reference}, lower({reference}), '2026-06-01', {compare.span(letter.payment)},
          {Money.units(letter.payment.cents)}, {json.AsText(compare.deductions(letter))}, 1,
          case when {letter.is_voided} then now() end)
        """)
    }
  }
}

// Starts the server on two drawn files that the earlier build saved. The scene is given client 1's.
fn with_old_files(seed: Int, scene: fn(model.File)) {
  with_saved_rows(before_warnings, [], autostart: false, () => {
    file = model.random_file(seed)
    save_old_file(1, file)
    save_old_file(2, model.random_file(seed + 1))
    start([])
    expect becomes_true(1m, () => anonymous().get("/healthz").end is :status(200))
    scene(file)
  })
}

test "the reports on files that an earlier build saved are the model's, with no new entry" {
  set_time_limit(120s)
  with_old_files(each(0..20), file => expect_reports("/clients/1", file))
}

test "whichever of a file's awards is entered again by mistake, its reports stay as they were" {
  set_time_limit(120s)
  with_old_files(each(0..20), file => {
    for decision in file.decisions.filter(decision => not decision.is_voided) {
      _ = send_step("/clients/1", file, :award(decision))
      expect_reports("/clients/1", file)
    }
  })
}

test "an earlier build's file keeps its same-day revision, and gains its warning" {
  saved: [Sql] = [
    "insert into client (name, caseworker_id, outstanding) values ('Rosa', 1, 550), ('Sam', 1, 0)",
    """
      insert into award (client_id, reference, decided_on, periods, entered_by) values
        (1, 'A', '2025-09-01', '[\{"months":"2025-01/2025-03","monthly":800.00}]', 1),
        (1, 'B', '2025-09-01', '[\{"months":"2025-02","monthly":950.00}]', 1)
      """,
    """
      insert into notice
        (client_id, reference, reference_key, issued_on, months, paid, deductions, entered_by)
      values (1, 'N-1', 'n-1', '2025-10-01', '2025-01/2025-04', 2000, '[]', 1),
        (2, 'N-1', 'n-1', '2025-10-01', '2025-01/2099-12', 5, '[]', 1),
        (2, 'N-2', 'n-2', '2025-10-01', '1950-01/2024-12', 0, '[]', 1)
      """,
  ]

  with_saved_rows(before_warnings, saved, () => {
    rosa = "/clients/1"
    expect fields_at(admin().get("{rosa}/statement"), "months.1.", ["month", "awarded"])
      == "2025-02 950.00"
    expect outstanding(rosa) == "550.00" and months_without_award(rosa) == `["2025-04"]`
    expect outstanding_and_at_stake(rosa) == "550.00 0.00" and total_conceded(rosa) == "0.00"
    expect ranked_names("order=with_disputes") == "Rosa Sam"
    expect admin().get("/ranking").json_at("items.1.months_without_award") == `["1950-01/2099-12"]`
  })
}

// Two files as an earlier build saved them, with entries that would now be refused.
const refused_now: [Sql] = [
  "insert into account (name, role) values ('-', 'caseworker')",
  """
    insert into client (name, caseworker_id, outstanding, at_stake)
    values (chr(8203), 1, 1200, 0), ('Sam', 2, 0, 200)
    """,
  """
    insert into award (client_id, reference, decided_on, periods, entered_by)
    select id, '-', '2025-09-01', '[\{"months":"2025-01/2025-03","monthly":800.00}]', 1 from client
    """,
  """
    insert into notice
      (client_id, reference, reference_key, issued_on, months, paid, deductions, entered_by)
    select client_id, reference, lower(reference), '2025-10-01', '2025-01/2025-03', paid,
      deductions::jsonb, 1
    from (values (1, 'N-1', 1000, '[\{"reason":"Fee","amount":200.00}]'), (1, 'N - 1', 100, '[]'),
      (1, '?', 100, '[]'), (2, 'N-1', 2000, '[\{"reason":"?","amount":400.00}]'))
      as entered (client_id, reference, paid, deductions)
    """,
  """
    insert into dispute (client_id, notice_id, deduction, amount, grounds, entered_by, outcome)
    select 1, 1, 0, 100, 'Waived', 1,
      '\{"decided_on":"2025-12-01","conceded":100.00,"entered_by":1,"entered_at":"2025-12-01T09:00:00Z"}'
    from generate_series(1, 2)
    """,
  """
    insert into dispute (client_id, notice_id, deduction, amount, grounds, entered_by)
    values (2, 4, 0, 100, '?', 1), (2, 4, 0, 50, 'Waived', 1), (2, 4, 0, 50, 'waived.', 1)
    """,
]

// One field of each item in a list.
fn listed_values(path: Str, field: Str) -> List<Text> {
  reply = admin().get(path)
  List.filled_by(reply.int_at("items.size"), at => reply.text_at("items.{at}.{field}"))
}

test "what's on file is listed and counted as before, even if it would now be refused" {
  with_saved_rows(all_migrations, refused_now, () => {
    (rosa, sam) = ("/clients/1", "/clients/2")
    expect listed_values("/accounts", "name") == ["admin", "-"]
    expect listed_values("/clients", "name") == ["\u{200b}", "Sam"]
    expect listed_values("{rosa}/awards", "reference") == ["-"]
    expect listed_values("{rosa}/notices", "reference") == ["N-1", "N - 1", "?"]
    expect listed_values("{rosa}/disputes", "grounds") == ["Waived", "Waived"]
    expect outstanding_and_at_stake(rosa) == "1200.00 0.00" and total_conceded(rosa) == "200.00"

    expect_clash(post_notice(rosa, "n1", "2025-01/2025-03", "100"), :duplicate_notice, 1)
    expect post_notice(rosa, "N-2", "2025-01/2025-03", "100").status() == 201
    expect outstanding(rosa) == "1100.00"

    shown = ["at_stake", "disputes.0.grounds", "disputes.0.deducted_for"]
    expect fields_at(admin().get("{sam}/demand"), "", shown) == "200.00 ? ?"
    expect_clash(post_dispute(sam, 4, 0, "50", "WAIVED"), :duplicate_dispute, 4)
    expect post_outcome("{sam}/disputes/5", "50").status() == 204
    expect admin().post("{sam}/disputes/4/void", "").status() == 204
    expect_clash(post_dispute(sam, 4, 0, "50", "WAIVED"), :duplicate_dispute, 5)
  })
}

// The first is left open, and the second is decided.
fn add_two_disputes(client: Str, notice_id: Int, grounds: Str) {
  ids = ["100", "99"].map(
    amount => post_dispute(client, notice_id, 0, amount, grounds).int_at("id")
  )
  expect post_outcome("{client}/disputes/{ids[1]}", "50").status() == 204
}

fn set_up_caseworker(name: Str) -> Customer {
  user = add_caseworker(name)
  client = add_client(user, "{name}'s client")
  _ = add_client(user, "{name}'s other client")
  for number in 1..=2 {
    body = award_body(
      "2025-01/2025-06",
      "800",
      decided_on: "2026-05-1{number}",
      reference: "{name} {number}",
    )
    _ = user.post("{client}/awards", body)
    letter = notice_body("{name} {number}", "2025-01/2025-02", "100", overpayment_and_fee)
    notice_id = user.post("{client}/notices", letter).int_at("id")

    // The first notice has no dispute, so that it can be voided.
    if number == 2 { add_two_disputes(client, notice_id, "{name}'s grounds") }
  }

  for list in ["/clients", "{client}/awards", "{client}/notices", "{client}/disputes"] {
    _ = user.get("{list}?after={user.get("{list}?limit=1").text_at("next")}")
  }

  Customer {
    people: [user],
    staff: [admin()],
    staff_only: [
      "/accounts/*",
      "/ranking",
      "/clients/:id/demand",
      "/clients/:id/caseworker",
      "POST /clients/:id/disputes/*",
    ],
  }
}

// This finds each route by itself, including any that's added later.
test "each route keeps caseworkers' clients apart" {
  set_time_limit(10m)
  access_test.run(with_server, set_up_caseworker)
}

// Returns Ann, Bo and the path of Ann's client. Bo has a client too, with an award and a notice.
fn set_up_colleagues() -> (TestClient, TestClient, Text) {
  (ann, bo) = (add_caseworker("ann"), add_caseworker("bo"))
  (rosa, sam) = (add_client(ann), add_client(bo, "Sam Okoro"))
  _ = bo.post("{sam}/awards", award_body("2025-01/2025-06", "700"))
  _ = bo.post("{sam}/notices", notice_body("N-1", "2025-01", "100"))
  (ann, bo, rosa)
}

fn add_secrets(user: TestClient, client: Str, name: Str, reference: Str, amount: Str) -> Reply {
  _ = add_client(user, name)
  expect user.post("{client}/awards", award_body("2025-01/2025-06", amount)).status() == 201
  body = notice_body(reference, "2025-01/2025-02", amount, overpayment_and_fee)
  reply = user.post("{client}/notices", body)
  add_two_disputes(client, reply.int_at("id"), grounds: name)
  reply
}

test "nothing that a caseworker is sent depends on what another's files say" {
  set_time_limit(10m)
  two_worlds.run(with_server, worlds => {
    (ann, bo, rosa) = set_up_colleagues()
    _ = worlds.secretly_either(
      owner: ann,
      outsiders: [bo, anonymous()],
      () => add_secrets(ann, rosa, "Ida Novak", "N-2", "800"),
      () => add_secrets(ann, rosa, "Uma Patel", "N-3", "950"),
    )
    _ = bo.post("/clients/2/notices", notice_body("N-2", "2025-01", "100"))
  })
}

// Ids are numbered across the clinic, so a new one shows how many came before it (README.md).
const routes_that_number: [Str] = [
  "POST /clients",
  "POST /clients/:id/awards",
  "POST /clients/:id/notices",
]

test "only a new id shows that another caseworker has added anything" {
  set_time_limit(10m)
  two_worlds.run(with_server, except: routes_that_number, worlds => {
    (ann, bo, rosa) = set_up_colleagues()
    _ = worlds.secretly(
      owner: ann,
      outsiders: [bo, anonymous()],
      () => add_secrets(ann, rosa, "Ida Novak", "N-2", "800"),
    )
  })
}

test "no run of requests gets a 500" (seed: request_search.Seed) {
  set_time_limit(10m)
  request_search.run(with_server, seed, set_up_caseworker)
}
