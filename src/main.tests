// These tests find each route by themselves, including any that's added later. The tests of each
// rule are in src/scenes, which has a file for each subject.
import server/access_test { Customer }
import server/request_search
import server/scenarios { Reply, TestClient, anonymous }
import server/two_worlds
import ./scenes/clinic {
  add_caseworker, add_client, admin, award_body, notice_body, overpayment_and_fee, post_dispute,
  post_outcome,
}

with main

// The first is left open, and the second is decided.
fn add_two_disputes(client: Str, notice_id: Int, grounds: Str) {
  ids = ["100", "99"].map(
    amount => post_dispute(client, notice_id, 0, amount, grounds).int_at("id")
  )
  expect post_outcome("{client}/disputes/{ids[1]}", "50").status() == 204
}

// ## Any request, from any caller

// Gives them two clients. The first has two awards, two notices and two disputes.
fn set_up_caseworker(name: Str) -> Customer {
  user = add_caseworker(name)
  client = add_client(user, "{name}'s client")
  _ = add_client(user, "{name}'s other client")
  for number in 1..=2 {
    body = award_body(
      "2025-01/2025-06",
      "800",
      decided_on: "2026-05-1{number}",
      reference: "{name} {number}",
    )
    _ = user.post("{client}/awards", body)
    letter = notice_body("{name} {number}", "2025-01/2025-02", "100", overpayment_and_fee)
    notice_id = user.post("{client}/notices", letter).int_at("id")

    // The first notice has no dispute, so that it can be voided.
    if number == 2 { add_two_disputes(client, notice_id, "{name}'s grounds") }
  }

  for list in ["/clients", "{client}/awards", "{client}/notices", "{client}/disputes"] {
    _ = user.get("{list}?after={user.get("{list}?limit=1").text_at("next")}")
  }

  Customer {
    people: [user],
    staff: [admin()],
    staff_only: [
      "/accounts/*",
      "/ranking",
      "/clients/:id/demand",
      "/clients/:id/caseworker",
      "POST /clients/:id/disputes/*",
    ],
  }
}

test "each route keeps caseworkers' clients apart" {
  set_time_limit(10m)
  access_test.run(with_server, set_up_caseworker)
}

test "no run of requests gets a 500" (seed: request_search.Seed) {
  set_time_limit(10m)
  request_search.run(with_server, seed, set_up_caseworker)
}

// ## What one caseworker can learn of another's files

// Returns Ann, Bo and the path of Ann's client. Bo has a client too, with an award and a notice.
fn set_up_colleagues() -> (TestClient, TestClient, Text) {
  (ann, bo) = (add_caseworker("ann"), add_caseworker("bo"))
  (rosa, sam) = (add_client(ann), add_client(bo, "Sam Okoro"))
  _ = bo.post("{sam}/awards", award_body("2025-01/2025-06", "700"))
  _ = bo.post("{sam}/notices", notice_body("N-1", "2025-01", "100"))
  (ann, bo, rosa)
}

// Adds another client, and gives `client` an entry of each kind. Returns the reply to the notice.
fn add_secrets(user: TestClient, client: Str, name: Str, reference: Str, amount: Str) -> Reply {
  _ = add_client(user, name)
  expect user.post("{client}/awards", award_body("2025-01/2025-06", amount)).status() == 201
  body = notice_body(reference, "2025-01/2025-02", amount, overpayment_and_fee)
  reply = user.post("{client}/notices", body)
  add_two_disputes(client, reply.int_at("id"), grounds: name)
  reply
}

test "nothing that a caseworker is sent depends on what another's files say" {
  set_time_limit(10m)
  two_worlds.run(with_server, worlds => {
    (ann, bo, rosa) = set_up_colleagues()
    _ = worlds.secretly_either(
      owner: ann,
      outsiders: [bo, anonymous()],
      () => add_secrets(ann, rosa, "Ida Novak", "N-2", "800"),
      () => add_secrets(ann, rosa, "Uma Patel", "N-3", "950"),
    )
    _ = bo.post("/clients/2/notices", notice_body("N-2", "2025-01", "100"))
  })
}

// Ids are numbered across the clinic, so a new one shows how many came before it (README.md).
const routes_that_number: [Str] = [
  "POST /clients",
  "POST /clients/:id/awards",
  "POST /clients/:id/notices",
]

test "only a new id shows that another caseworker has added anything" {
  set_time_limit(10m)
  two_worlds.run(with_server, except: routes_that_number, worlds => {
    (ann, bo, rosa) = set_up_colleagues()
    _ = worlds.secretly(
      owner: ann,
      outsiders: [bo, anonymous()],
      () => add_secrets(ann, rosa, "Ida Novak", "N-2", "800"),
    )
  })
}
