import tasks
import server/scenarios { TestClient, anonymous, kill, start }
import ../share/custody { Days }
import ./main { play }
import ./people { invited }
import ./register
import ./testing/days { march, wait_days }
import ./testing/starts { in_review, submitted }
import ./testing/steps { late, record, recording, refusal, row }

with scenarios

fn refused(person: TestClient, new: NewHandover, why: Why = Why {}) -> Text {
  refusal(person, recording(person, new, why))
}

test "a paper goes round every desk, and each person records their own handover" {
  play(() => {
    cast = in_review()
    wait_days(4)
    record(cast.rae, NewHandover { kind: :reported })
    expect row(cast.office).position.holder == "Sol"
      and row(cast.ann).position.holder == "Reviewer 2"
    wait_days(1)
    record(cast.sol, NewHandover { kind: :declined })
    expect row(cast.ed).position.is_mine and not row(cast.office).position.is_mine
    wait_days(1)
    record(cast.ed, NewHandover { kind: :decided, decision: :minor_revision })
    record(cast.office, NewHandover { kind: :letter_sent, decision: :minor_revision })
    wait_days(7)
    record(cast.ann, NewHandover { kind: :resubmitted })
    wait_days(1)
    expect row(cast.ann).charged == Days { office: 3, editor: 4, reviewers: 5, author: 7 }
    expect row(cast.ann).age == 19 and row(cast.office).position.is_mine
  })
}

test "nobody records someone else's handover" {
  play(() => {
    cast = in_review()
    not_yours = "That handover isn't yours to record."
    expect refused(cast.ann, NewHandover { kind: :reported, seat: 1 }) == not_yours
    expect refused(cast.rae, NewHandover { kind: :decided, decision: :accept }) == not_yours
    expect refused(cast.ed, NewHandover { kind: :withdrawn }) == not_yours
    expect refused(cast.office, NewHandover { kind: :submitted }) == not_yours

    record(cast.rae, NewHandover { kind: :declined, seat: 2 })
    expect row(cast.office).position.holder == "Sol"

    withdrawing = recording(cast.ann, NewHandover { kind: :withdrawn })
    expect invited("Flo", :editor).0.send(withdrawing) fails e and e.kind is :not_found
    expect anonymous().send(withdrawing) fails e and e.kind is :signed_out
  })
}

test "a late entry needs a reason, and a day on which it could have happened" {
  play(() => {
    cast = in_review()
    wait_days(4)
    on_the_8th = NewHandover { kind: :reported, seat: 1, on: march(8) }
    expect refused(cast.ed, on_the_8th) == "Choose a reason."
    expect refused(cast.ed, on_the_8th, Why { reason: :other }) == "Say what the reason is."
    expect refused(cast.ed, NewHandover { ..on_the_8th, on: march(11) }, late)
      == "That day hasn't come yet."
    expect refused(cast.ed, NewHandover { ..on_the_8th, on: Date.of(27, 3, 8) }, late)
      == "Check the year."
    expect refused(cast.ed, NewHandover { ..on_the_8th, on: Date.of(2027, 2, 8) }, late)
      == "It wasn't submitted until 1 Mar 2027."
    expect refused(cast.ed, NewHandover { ..on_the_8th, on: march(4) }, late)
      == "“Report returned” on 4 Mar 2027 doesn't fit: the slip then said “With the editor”."
    expect refused(cast.rae, NewHandover { ..on_the_8th, on: march(4) }, late)
      == "That doesn't fit the days on which you had the manuscript."

    record(cast.ed, on_the_8th, late)
    expect row(cast.rae).position.status == "Report returned"
    expect row(cast.rae).position.since == march(8)
  })
}

test "if one of several reviewers is refused, it's sent to none of them" {
  play(() => {
    cast = in_review()
    (tam, tam_id) = invited("Tam")
    for (second, message) in [
      (cast.ann_id, "An author can't review their own paper."),
      (cast.ed_id, "Its editor can't also be its reviewer."),
      (cast.rae_id, "That reviewer already had it."),
      (Text("nobody"), "One of those people has no account, or has left."),
    ] {
      sending = NewHandover { kind: :sent_for_review, reviewer_ids: [tam_id, second] }
      expect refused(cast.ed, sending) == message
    }

    expect row(cast.ed).reviewers == "Rae, Sol"
    expect tam.send(Server.register.list(none)).rows.is_empty()
  })
}

test "only an editor who isn't an author is assigned, and loses it when replaced or demoted" {
  play(() => {
    cast = in_review()
    assigning = NewHandover { kind: :assigned, editor_id: cast.ann_id }
    expect refused(cast.office, assigning) == "Choose one of the editors."
    cast.office.send(Server.people.set_role(cast.ann_id, :editor))
    expect refused(cast.office, assigning) == "An author can't edit their own paper."

    (flo, flo_id) = invited("Flo", :editor)
    record(cast.office, NewHandover { kind: :assigned, editor_id: flo_id })
    expect cast.ed.send(Server.register.list(none)).rows.is_empty()
      and row(flo).reviewers == "Rae, Sol"
    cast.office.send(Server.people.set_role(flo_id, :member))
    expect flo.send(Server.register.list(none)).rows.is_empty()
  })
}

test "a handover from an outdated slip is refused, but one reviewer doesn't outdate another" {
  play(() => {
    cast = in_review()
    deciding = recording(cast.ed, NewHandover { kind: :decided, decision: :reject })
    sols_report = recording(cast.sol, NewHandover { kind: :reported })
    record(cast.rae, NewHandover { kind: :reported })
    expect refusal(cast.ed, deciding).contains("changed since you saw it, so nothing was saved")
    expect refusal(cast.sol, sols_report) == ""
    expect row(cast.ann).position.status == "With the editor"
  })
}

test "a reviewer's slip is outdated once a decision has ended their review" {
  play(() => {
    cast = in_review()
    reporting = recording(cast.rae, NewHandover { kind: :reported })
    record(cast.ed, NewHandover { kind: :decided, decision: :reject })
    expect refusal(cast.rae, reporting).contains("changed since you saw it")
    expect row(cast.rae).position.status == "No longer needed"
  })
}

test "of three people who write on the same slip at once, exactly one succeeds" {
  play(() => {
    cast = in_review()
    attempts = [
      (cast.ed, recording(cast.ed, NewHandover { kind: :recalled, seat: 1 })),
      (cast.office, recording(cast.office, NewHandover { kind: :reported, seat: 2 })),
      (cast.ann, recording(cast.ann, NewHandover { kind: :withdrawn })),
    ]

    simulate(only: [], () => {
      replies = tasks.map_index(attempts.size, i => attempts[i].0.post_call(attempts[i].1))
      expect replies.count(reply => reply.status() < 300) == 1
    })

    expect row(cast.office).edition.entries == 5
  })
}

test "a handover is saved once, even if the server crashes or its disk fails" {
  play(() => {
    cast = submitted()
    same_call = cast.office.with_header("idempotency-key", "first")
    sending_back = recording(cast.office, NewHandover { kind: :sent_back })
    _ = simulate(() => same_call.post_call(sending_back))
    same_call.send(sending_back)
    kill()
    start([])
    expect row(cast.ann).edition.entries == 2 and row(cast.ann).position.is_mine
  })
}
