// Sends drawn files through the server, and compares what it says with the model.
import json
import server/scenarios { Reply }
import ../compare
import ../demand { Demand }
import ../main { with_server }
import ../model
import ../money { Money }
import ../statement { Statement }
import ./clinic {
  Clash, add_client, admin, demand_for, expect_clash, fields_at, post_dispute, post_notice,
  post_outcome, ranked, refusal,
}

with main

// `file` has the steps before this one.
pub fn send_step(client: Str, file: model.File, step: model.Step) -> Reply {
  match step {
    :award(award) => admin().post(
      "{client}/awards",
      json.object()
        .text("reference", "A")
        .put("decided_on", compare.date(award.day))
        .put("periods", compare.periods(award))
        .finish(),
    )
    :notice(notice) => post_notice(
      client,
      "N-{file.notices.size + 1}",
      "{compare.span(notice.payment)}",
      "{Money.units(notice.payment.cents)}",
      json.encode(compare.deductions(notice)),
    )
    :void_award(id) => admin().post("{client}/awards/{id}/void", "")
    :void_notice(id) => admin().post("{client}/notices/{id}/void", "")
    :dispute(new) =>
      post_dispute(client, new.notice_id, new.deduction, "{Money.units(new.cents)}", new.grounds)
    :outcome(id, conceded) => post_outcome("{client}/disputes/{id}", "{Money.units(conceded)}")
    :void_dispute(id) => admin().post("{client}/disputes/{id}/void", "")
  }
}

// Sends the step, expects the model's answer, and adds the step to `file` if it's accepted.
fn take_step(client: Str, edit file: model.File, step: model.Step) {
  reply = send_step(client, file, step)
  match file.answer(step) {
    :added => expect reply.status() == 201
    :done => expect reply.status() == 204
    :not_found => expect reply.status() == 404
    :refused(status, code) => expect refusal(reply) == "{status} {code}"
    :clash(code, id) => expect_clash(reply, Clash.from_name(code) else panic("that's a clash"), id)
  }

  if file.accepts(step) { file.apply(step) }
}

// The statement and the demand are the model's, and the lawyer is told all that the statement warns
// of.
pub fn expect_reports(client: Str, file: model.File) {
  (stated, demanded) = (admin().get("{client}/statement"), admin().get("{client}/demand"))
  compare.expect_statement(file, json.decode<Statement>(stated.body))
  compare.expect_demand(file, json.decode<Demand>(demanded.body))
  warnings = ["unapplied", "months_without_award"]
  expect fields_at(demanded, "", warnings) == fields_at(stated, "", warnings)

  for field in ["outstanding", "at_stake", "months_without_award"] {
    expect ranked(client, field) == stated.json_at(field)
  }
}

test "after each entry and each voiding, the statement, the demand and the ranking are the model's" {
  set_time_limit(120s)
  steps = model.random_steps(each(0..20))
  with_server(() => {
    rosa = add_client(admin())
    var file = model.File {}
    for step in steps {
      take_step(rosa, edit file, step)
      expect admin().get("{rosa}/awards").int_at("items.size") == file.awards.size
      expect_reports(rosa, file)
    }
  })
}

test "after each step of a file's disputes, the reply and the three reports are the model's" {
  set_time_limit(120s)
  seed = each(0..20)
  with_server(() => {
    rosa = add_client(admin())
    var file = model.File {}
    for step in model.random_steps(seed) { take_step(rosa, edit file, step) }

    for step in model.random_disputes(seed, file) {
      take_step(rosa, edit file, step)
      expect_reports(rosa, file)
    }

    // Whichever of those that may win or have won is entered again by mistake, no report changes.
    for dispute in file.standing().filter(dispute => dispute.conceded != 0) {
      expect send_step(rosa, file, :dispute(dispute)).status() == 409
    }

    expect_reports(rosa, file)

    for asked in compare.all_spans() {
      compare.expect_demand(file, json.decode<Demand>(demand_for(rosa, "{asked}").body), asked)
    }
  })
}
