// Each of these plays a scene twice, changing only a secret. The outsiders then make every call,
// including any that's added later, and the test fails if a reply differs by a single byte.
import server/scenarios { Reply, TestClient, anonymous }
import server/two_worlds
import ./draft { NewLine, Touch }
import ./handovers { NewHandover }
import ./main { play }
import ./manuscripts { Heading }
import ./people { id_of, invited }
import ./writing { Why }
import ./sets
import ./testing/casts { Journal }
import ./testing/days { march, wait_days }
import ./testing/starts { in_review, submitted, tides }
import ./testing/steps { correcting, listing, record, recording, saving }
import ./testing/touches { adding, moving_above, moving_below, redating, striking_out }

with scenarios

// Their name is typed into a note at every chance.
fn reviewed_by(cast: Journal, reviewer: TestClient, id: Text, name: Str) -> Reply {
  sending = NewHandover { kind: :sent_for_review, reviewer_ids: [id] }
  record(cast.ed, sending, Why { note: "I asked {name}" })
  wait_days(2)
  record(reviewer, NewHandover { kind: :reported }, Why { note: "Best wishes, {name}" })
  why = Why { reason: :wrong_day, note: "{name} got the day wrong" }
  reviewer.send(correcting(reviewer, 2, march(2), why: why))
  cast.ed.post_call(recording(cast.ed, sending, Why { note: "Back to {name}" }))
}

test "an author can't tell who reviewed them, even if they're a managing editor" {
  set_time_limit(5m)
  is_managing_editor = each(false, true)
  two_worlds.run(play, worlds => {
    cast = submitted()
    if is_managing_editor {
      cast.office.send(Server.people.set_role(cast.ann_id, :managing_editor))
    }

    record(cast.office, NewHandover { kind: :assigned, editor_id: cast.ed_id })
    _ = worlds.secretly_either(
      owner: cast.ed,
      outsiders: [cast.ann, anonymous()],
      () => reviewed_by(cast, cast.rae, cast.rae_id, "Rae"),
      () => reviewed_by(cast, cast.sol, cast.sol_id, "Sol"),
    )
    try_writing(cast.ann, NewHandover { kind: :withdrawn })
    try_naming_people(cast, cast.ann)
  })
}

test "an author can't tell what the decision is before its letter goes" {
  set_time_limit(5m)
  two_worlds.run(play, worlds => {
    cast = in_review()
    _ = worlds.secretly_either(
      owner: cast.ed,
      outsiders: [cast.ann, cast.rae],
      () => cast.ed.post_call(recording(cast.ed, NewHandover {
        kind: :decided,
        decision: :accept,
      })),
      () => cast.ed.post_call(recording(cast.ed, NewHandover {
        kind: :decided,
        decision: :reject,
      })),
    )
    try_writing(cast.ann, NewHandover { kind: :resubmitted })
    try_naming_people(cast, cast.ann)
    try_naming_people(cast, cast.rae)
  })
}

test "a reviewer can't tell that anyone else has reviewed the paper" {
  set_time_limit(5m)
  two_worlds.run(play, worlds => {
    cast = submitted()
    record(cast.office, NewHandover { kind: :assigned, editor_id: cast.ed_id })
    _ = worlds.secretly(owner: cast.ed, outsiders: [cast.sol], () => {
      reviewed_by(cast, cast.rae, cast.rae_id, "Rae")
    })

    record(cast.ed, NewHandover { kind: :sent_for_review, reviewer_ids: [cast.sol_id] })
    try_writing(cast.sol, NewHandover { kind: :reported })
    try_naming_people(cast, cast.sol)
  })
}

// Each of two managing editors says that it was she who reviewed, and not Rae.
fn took_over_review(office: TestClient, id: Text, name: Str) -> Reply {
  to_her = adding(1, NewLine { kind: :sent_for_review, on: march(6), reviewer_id: id })
  why = Why { reason: :wrong_person, note: "It was {name}" }
  office.post_call(saving(office, [redating(2, march(2)), striking_out(3), to_her], why))
}

test "a set tells an author nothing of who reviewed her, or of who saved it" {
  set_time_limit(5m)
  two_worlds.run(play, worlds => {
    cast = in_review()
    ((mo, mo_id), (jo, jo_id)) = (invited("Mo", :managing_editor), invited("Jo", :managing_editor))
    _ = worlds.secretly_either(
      owner: cast.office,
      outsiders: [cast.ann],
      () => took_over_review(mo, mo_id, "Mo"),
      () => took_over_review(jo, jo_id, "Jo"),
    )
    try_drafting(cast.ann, striking_out(7))
    try_naming_people(cast, cast.ann)
  })
}

test "a reviewer can't tell what else was in a set, or what their line was moved past" {
  set_time_limit(5m)
  two_worlds.run(play, worlds => {
    (cast, (_, uma_id), (_, flo_id)) = (in_review(), invited("Uma"), invited("Flo", :editor))
    record(cast.office, NewHandover { kind: :assigned, editor_id: flo_id })
    to_uma = adding(1, NewLine { kind: :sent_for_review, on: march(4), reviewer_id: uma_id })
    _ = worlds.secretly_either(
      owner: cast.office,
      outsiders: [cast.sol],
      () => cast.office.post_call(saving(cast.office, [to_uma, moving_above(4, 3)])),
      () => cast.office.post_call(saving(cast.office, [moving_below(4, 5)])),
    )
    try_drafting(cast.sol, striking_out(3))
    try_naming_people(cast, cast.sol)
  })
}

// No refusal may depend on whether the person who is named has reviewed the paper.
fn try_naming_people(cast: Journal, outsider: TestClient) {
  cast.office.send(Server.people.invite("Tam", "tam@example.com", :member))
  for id in [cast.rae_id, cast.sol_id, id_of(cast.office, "tam")] {
    heading = Heading { title: "Tides", author_ids: [cast.ann_id, id] }
    sending = NewHandover { kind: :sent_for_review, reviewer_ids: [id] }
    _ = outsider.post_call(listing(outsider, heading.author_ids))
    _ = outsider.post_call(Server.manuscripts.enter(heading, none, Why {}))
    _ = outsider.post_call(recording(outsider, sending))
    _ = outsider.post_call(Server.people.withdraw(id))
    try_drafting(outsider, adding(1, NewLine { kind: :reported, on: march(1), reviewer_id: id }))
  }
}

fn try_drafting(outsider: TestClient, touch: Touch) {
  _ = outsider.post_call(Server.sets.preview(tides, [touch]))
  _ = outsider.post_call(saving(outsider, [touch]))
}

// The test can't make up a write that has the right edition, so the scene sends these.
fn try_writing(outsider: TestClient, new: NewHandover) {
  _ = outsider.post_call(recording(outsider, new))
  for entry_number in 1..=6 {
    _ = outsider.post_call(correcting(outsider, entry_number, march(1)))
  }
}
