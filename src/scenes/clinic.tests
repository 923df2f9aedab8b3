// The helpers that several files of scenes share. One that only a single file needs is in that
// file. For each kind of entry, `…_body` builds the request, `post_…` sends it as the admin and
// returns the reply, and `enter_…` also expects it to be accepted.
import json
import tasks
import unicode
import server/scenarios { Reply, TestClient, as_user }
import ../main { admin_token }

// ## Callers

pub fn with_token(name: Str, token: Str) -> TestClient {
  as_user(name).with_header("authorization", "Bearer {token}")
}

pub fn admin() -> TestClient { with_token("admin", admin_token) }

pub fn issue_token(name: Str, account_id: Int) -> TestClient {
  with_token(name, admin().post("/accounts/{account_id}/token", "").text_at("token"))
}

pub fn add_account(name: Str, role: Str) -> TestClient {
  body = json.object().text("name", name).text("role", role).finish()
  issue_token(name, admin().post("/accounts", body).int_at("id"))
}

pub fn add_caseworker(name: Str) -> TestClient { add_account(name, "caseworker") }

// ## Replies

// Expects that an entry was accepted, and returns its id.
pub fn new_id(reply: Reply) -> Int {
  expect reply.status() == 201
  reply.int_at("id")
}

// The status and the code, such as "409 over_disputed".
pub fn refusal(reply: Reply) -> Text { "{reply.status()} {reply.text_at("code")}" }

// The values of some fields of the object at `path`, with spaces between them.
pub fn fields_at(reply: Reply, path: Str, names: [Str]) -> Text {
  names.map(name => reply.json_at(path + name).replace(`"`, "")).join(" ")
}

// Each month as a line, such as "2025-02 800.00 0.00 400.00 uncertain".
pub fn month_lines(reply: Reply, path: Str = "months") -> List<Text> {
  names = ["month", "awarded", "least_owed", "most_owed", "status"]
  List.filled_by(reply.int_at("{path}.size"), at => fields_at(reply, "{path}.{at}.", names))
}

// The refusals that name an entry which is already on file, and what each calls that entry.
pub table Clash     | noun: Str {
  same_day_award    | "Award"
  duplicate_notice  | "Notice"
  duplicate_dispute | "Dispute"
}

pub fn expect_clash(reply: Reply, clash: Clash, id: Int) {
  expect refusal(reply) == "409 {clash.name}"
  expect reply.text_at("error").starts_with("{clash.noun} {id} ")
  expect clash != :duplicate_notice or reply.text_at("error").contains("add a letter")
}

// Sends entries 0 and 1 at once. Returns the id of one that was accepted, and the other's reply.
pub fn race_entries(send: concurrent fn(Int) -> Reply) -> (Int, Reply) {
  replies = tasks.map_index(2, i => send(i)).sorted_by(reply => reply.status())
  (new_id(replies[0]), replies[1])
}

// ## Entries

// Returns the client's path.
pub fn add_client(user: TestClient, name: Str = "Rosa Diaz") -> Text {
  reply = user.post("/clients", json.object().text("name", name).finish())
  "/clients/{reply.int_at("id")}"
}

// Each period is its months and its monthly amount.
pub fn periods_body(
  periods: [(Str, Str)],
  decided_on: Str = "2026-05-10",
  reference: Str = "A-1",
) -> Text {
  listed = periods.map(((months, monthly)) => "\{\"months\":\"{months}\",\"monthly\":{monthly}}")
  """
    \{"reference":{json.quote(reference)},"decided_on":"{decided_on}","periods":[{listed.join(",")}]}
    """
}

// An award with one period.
pub fn award_body(
  months: Str,
  monthly: Str,
  decided_on: Str = "2026-05-10",
  reference: Str = "A-1",
) -> Text {
  periods_body([(months, monthly)], decided_on, reference)
}

pub fn post_award(client: Str, months: Str, monthly: Str, decided_on: Str = "2026-05-10") -> Reply {
  admin().post("{client}/awards", award_body(months, monthly, decided_on))
}

pub fn enter_award(client: Str, months: Str, monthly: Str, decided_on: Str = "2026-05-10") -> Int {
  new_id(post_award(client, months, monthly, decided_on))
}

pub fn notice_body(
  reference: Str,
  months: Str,
  paid: Str,
  deductions: Str = "[]",
  issued_on: Str = "2026-06-01",
) -> Text {
  """
    \{"reference":{json.quote(reference)},"issued_on":"{issued_on}","months":"{months}",
      "paid":{paid},"deductions":{deductions}}
    """
}

pub fn post_notice(
  client: Str,
  reference: Str,
  months: Str,
  paid: Str,
  deductions: Str = "[]",
) -> Reply {
  admin().post("{client}/notices", notice_body(reference, months, paid, deductions))
}

pub fn enter_notice(
  client: Str,
  reference: Str,
  months: Str,
  paid: Str,
  deductions: Str = "[]",
) -> Int {
  new_id(post_notice(client, reference, months, paid, deductions))
}

const usual_grounds: Str = "Waived in 2024"

pub fn dispute_body(
  notice_id: Int,
  deduction: Int,
  amount: Str,
  grounds: Str = usual_grounds,
) -> Text {
  """
    \{"notice_id":{notice_id},"deduction":{deduction},"amount":{amount},"grounds":{json.quote(grounds)}}
    """
}

pub fn post_dispute(
  client: Str,
  notice_id: Int,
  deduction: Int,
  amount: Str,
  grounds: Str = usual_grounds,
) -> Reply {
  admin().post("{client}/disputes", dispute_body(notice_id, deduction, amount, grounds))
}

// Returns the dispute's path.
pub fn enter_dispute(
  client: Str,
  notice_id: Int,
  deduction: Int,
  amount: Str,
  grounds: Str = usual_grounds,
) -> Text {
  "{client}/disputes/{new_id(post_dispute(client, notice_id, deduction, amount, grounds))}"
}

pub fn outcome_body(conceded: Str, decided_on: Str = "2025-12-01") -> Text {
  "\{\"decided_on\":\"{decided_on}\",\"conceded\":{conceded}}"
}

// `disputed` is the dispute's path.
pub fn post_outcome(disputed: Str, conceded: Str, decided_on: Str = "2025-12-01") -> Reply {
  admin().post("{disputed}/outcome", outcome_body(conceded, decided_on))
}

// ## Files to start from

// Awards 800 a month for 2025-01/2025-03, on 2025-09-01, so 2,400.00 is outstanding. Returns the
// client's path.
pub fn add_awarded_client(user: TestClient, name: Str = "Rosa Diaz") -> Text {
  client = add_client(user, name)
  _ = enter_award(client, "2025-01/2025-03", "800", decided_on: "2025-09-01")
  client
}

pub const overpayment_and_fee: Str =
  `[{"reason":"Old overpayment","amount":600},{"reason":"Fee","amount":200}]`

// Its notice pays 1,200 of the 2,400 awarded. Deduction 0 is 600 for an old overpayment, and
// deduction 1 a fee of 200, so 400.00 is outstanding. Returns the client's path and the notice's
// id.
pub fn add_client_with_deductions(user: TestClient, name: Str = "Rosa Diaz") -> (Text, Int) {
  client = add_awarded_client(user, name)
  notice_id = enter_notice(client, "N-1", "2025-01/2025-03", "1200", overpayment_and_fee)
  (client, notice_id)
}

// Awards 800 a month for the first half of 2025, revised to 850 for May and June. The notices
// settle January, and leave February to April 400.00 short, and May and June 1,150.00.
pub fn enter_revision_and_three_notices(client: Str) {
  _ = enter_award(client, "2025-01/2025-06", "800")
  _ = enter_award(client, "2025-05/2025-06", "850", decided_on: "2026-05-20")
  _ = enter_notice(client, "N-1", "2025-01", "800")
  _ = enter_notice(client, "N-2", "2025-02/2025-04", "1800", `[{"reason":"Fee","amount":200}]`)
  _ = enter_notice(
    client,
    "N-3",
    "2025-05/2025-06",
    "500",
    `[{"reason":"Premium","amount":50,"months":"2025-06"}]`,
  )
}

// ## Lists and reports

// One field of each item in a list.
pub fn listed_values(path: Str, field: Str) -> List<Text> {
  reply = admin().get(path)
  List.filled_by(reply.int_at("items.size"), at => reply.text_at("items.{at}.{field}"))
}

// A field of the client's own row in the ranking.
pub fn ranked(client: Str, field: Str) -> Text {
  ranking = admin().get("/ranking")
  for at in 0..ranking.int_at("items.size") {
    if client == "/clients/{ranking.int_at("items.{at}.id")}" {
      return ranking.json_at("items.{at}.{field}")
    }
  }

  panic("every client is ranked")
}

// A field that the statement, the demand and the ranking have to agree on.
fn agreed(client: Str, field: Str) -> Text {
  found = ranked(client, field)
  in_demand = if field == "outstanding" { "total" } else { field }
  expect admin().get("{client}/statement").json_at(field) == found
  expect admin().get("{client}/demand").json_at(in_demand) == found
  found
}

pub fn outstanding(client: Str) -> Text { agreed(client, "outstanding") }

pub fn outstanding_and_at_stake(client: Str) -> Text {
  "{outstanding(client)} {agreed(client, "at_stake")}"
}

pub fn months_without_award(client: Str) -> Text { agreed(client, "months_without_award") }

// The statement and the demand have to agree on it. The ranking doesn't have it.
pub fn total_conceded(client: Str) -> Text {
  conceded = admin().get("{client}/statement").json_at("conceded")
  expect admin().get("{client}/demand").json_at("conceded") == conceded
  conceded
}

pub fn demand_for(client: Str, months: Str) -> Reply {
  admin().get("{client}/demand?months={months}")
}

// The names in this order, which have to be the same if they're read one to a page.
pub fn ranked_names(order: Str) -> Text {
  whole = admin().get("/ranking?{order}")
  names = List.filled_by(whole.int_at("items.size"), at => whole.text_at("items.{at}.name"))
  var after = ""
  for at, name in names {
    page = admin().get("/ranking?limit=1&after={after}&{order}")
    expect page.int_at("items.size") == 1 and page.text_at("items.0.name") == name
    if at + 1 < names.size { after = page.text_at("next") }
  }

  names.join(" ")
}

// ## Characters

// The characters at both ends of each of a Unicode property's ranges.
pub fn samples_of(property: Str) -> List<Char> {
  ends = unicode.property_ranges(property) else panic("Unicode has that property")
  ends.filter_map(code => Char.of(u32(code)))
}
