// What an `Idempotency-Key` does for each request, and where it's ignored.
import json
import random
import server/scenarios { Reply }
import ../main { with_server }
import ./clinic {
  add_awarded_client, add_caseworker, add_client, add_client_with_deductions, admin, award_body,
  dispute_body, enter_award, enter_dispute, issue_token, months_without_award, notice_body,
  outcome_body, outstanding, outstanding_and_at_stake, refusal, with_token,
}

with main

// ## Entries

test "an award that's sent again with its idempotency key isn't refused for clashing with itself" {
  with_server(() => {
    (rosa, user) = (add_client(admin()), admin().with_header("idempotency-key", "k"))
    for _ in 0..2 {
      expect user.post("{rosa}/awards", award_body("2025-01", "800")).int_at("id") == 1
    }
  })
}

test "a dispute that's retried with its idempotency key gets the first reply, as README.md says" {
  with_server(() => {
    (rosa, notice_id) = add_client_with_deductions(admin())
    (user, path) = (admin().with_header("idempotency-key", "k"), "{rosa}/disputes")
    expect refusal(user.post(path, dispute_body(notice_id, 0, "601"))) == "409 over_disputed"
    for _ in 0..2 {
      expect user.post(path, dispute_body(notice_id, 0, "100")).int_at("id") == 1
    }

    expect refusal(user.post(path, dispute_body(notice_id, 0, "50"))) == "409 key_reused"
    expect outstanding_and_at_stake(rosa) == "400.00 100.00"
  })
}

test "a payment that's sent again counts once, whatever failed the first time" {
  set_time_limit(5m)
  with_server(() => {
    rosa = add_client(admin())
    _ = enter_award(rosa, "2025-01", "800")
    (user, body) =
      (admin().with_header("idempotency-key", "k"), notice_body("N-1", "2025-01/2025-02", "300"))
    _ = simulate(() => user.post("{rosa}/notices", body))
    expect user.post("{rosa}/notices", body).status() == 201
    expect outstanding(rosa) == "500.00" and months_without_award(rosa) == `["2025-02"]`
  })
}

test "a concession that's sent again counts once, whatever failed the first time" {
  set_time_limit(5m)
  with_server(() => {
    (rosa, notice_id) = add_client_with_deductions(admin())
    path = "{enter_dispute(rosa, notice_id, 0, "600")}/outcome"
    user = admin().with_header("idempotency-key", "k")
    _ = simulate(() => user.post(path, outcome_body("450")))
    expect user.post(path, outcome_body("450")).status() == 204
    expect outstanding_and_at_stake(rosa) == "850.00 0.00"
  })
}

// ## Reassigning

fn assign(client: Str, account_id: Int, key: Str) -> Reply {
  body = json.object().put("caseworker_id", account_id).finish()
  admin().with_header("idempotency-key", key).put("{client}/caseworker", body)
}

test "a late retry doesn't undo a newer assignment, and a new key does" {
  with_server(() => {
    (ann, bo, rosa) = (add_caseworker("ann"), add_caseworker("bo"), add_awarded_client(admin()))
    for (account_id, key) in [(2, "first"), (3, "second"), (2, "first")] {
      expect assign(rosa, account_id, key).status() == 204
    }

    expect bo.get(rosa).status() == 200 and ann.get(rosa).status() == 404

    expect assign(rosa, 2, "third").status() == 204
    expect ann.get(rosa).status() == 200 and bo.get(rosa).status() == 404
  })
}

// ## Tokens

test "a revocation is carried out, even with an earlier one's idempotency key" {
  with_server(() => {
    (first, revoker) = (add_caseworker("ann"), admin().with_header("idempotency-key", "k"))
    expect revoker.delete("/accounts/2/token").status() == 204
    expect first.get("/clients").status() == 401

    second = issue_token("ann", 2)
    expect second.get("/clients").status() == 200
    expect revoker.delete("/accounts/2/token").status() == 204
    expect second.get("/clients").status() == 401
  })
}

test "whatever keys they come with, an account's last issue or revocation says which token works" {
  set_time_limit(120s)
  var rng = random.new(u64(each(0..5)))
  with_server(() => {
    // One key has been used for another route, and the last two aren't fit to be keys.
    keys = ["k", "k", "used", "", "k".repeat(2000)]
    _ = add_client(admin().with_header("idempotency-key", "used"))
    var issued = [add_caseworker("ann"), add_caseworker("bo")].map(user => List.filled(1, user))
    var is_revoked = [false, false]
    for _ in 0..20 {
      (at, key) = (rng.below(2), keys[rng.below(keys.size)])
      (lawyer, path) = (admin().with_header("idempotency-key", key), "/accounts/{at + 2}/token")
      is_revoked[at] = rng.below(2) == 0
      if is_revoked[at] {
        expect lawyer.delete(path).status() == 204
      } else {
        issued[at].push(with_token("holder", lawyer.post(path, "").text_at("token")))
      }

      for account, holders in issued {
        for i, holder in holders {
          works = i == holders.size - 1 and not is_revoked[account]
          expect holder.get("/clients").status() == if works { 200 } else { 401 }
        }
      }
    }
  })
}
