import server/access_test { Customer }
import server/scenarios { TestClient, anonymous }
import server/two_worlds
import ../share/kinds { Kind }
import ../share/typed { Title }
import ./account { joined, signed_in }
import ./draft { NewLine, Touch }
import ./handovers { NewHandover }
import ./main { play }
import ./manuscripts { Heading }
import ./people { id_of, invited }
import ./register
import ./writing { Why }
import ./testing/days { wait_days }
import ./testing/steps { correcting, preview, record, saving, seen_by, sheet_of, striking }
import ./testing/touches { adding, moving_above, moving_below, redating, striking_out }

// This fails if a user can see or change what's another's, or use what's only for the office. It
// finds each export by itself.
test "each route keeps users apart" with scenarios {
  set_time_limit(5m)
  access_test.run(play, set_up_users, [
    :shared("/_calls/account/join"),
    :shared("/_calls/reset/*"),
  ])
}

// This plays a scene twice, changing only a secret, and fails if any route then sends an outsider
// something different.
test "a member can't tell what another's email address is" with scenarios {
  set_time_limit(5m)
  two_worlds.run(play, worlds => {
    (admin, (bo, bo_id)) = (signed_in("admin"), invited("bo"))
    _ = worlds.secretly_either(
      owner: admin,
      outsiders: [bo, anonymous()],
      () => admin.post_call(Server.people.invite("Ann", "ann@example.com", :member)),
      () => admin.post_call(Server.people.invite("Ann", "amy@example.com", :member)),
    )

    entering =
      Server.manuscripts.enter(Heading { title: "Mine", author_ids: [bo_id] }, none, Why {})
    expect admin.post_call(entering).status() == 200
    for outsider in [bo, anonymous()] { _ = outsider.post_call(entering) }
  })
}

// This is called for each of two users, on one server. If the test can't make an export work, it
// prints a line to add here, and a release waits for that.
fn set_up_users(name: Str) -> Customer {
  (user, signed_out, admin) = (joined(name), joined("old-{name}"), signed_in("admin"))
  expect signed_out.post("/_calls/sign_out", "").status() == 204
  ((editor, _), (leaver, leaver_id)) =
    (invited("editor-{name}", :editor), invited("left-{name}", :managing_editor))
  number = user.send(Server.manuscripts.submit("The paper of {name}", ""))
  record(admin, NewHandover { kind: :sent_back }, number: number)
  record(user, NewHandover { kind: :resubmitted }, Why { note: "Fixed by {name}" }, number)
  record(admin, NewHandover { kind: :sent_back }, number: number)
  record(user, NewHandover { kind: :resubmitted }, Why { reason: :heard_later }, number)
  change_own_lines(user, number)
  entered = Heading { title: "The other paper of {name}", author_ids: [id_of(admin, name)] }
  other =
    admin.send(Server.manuscripts.enter(entered, none, Why { reason: :other, note: "By post" }))
  take_through_review(admin, other, leaver_id, invited("reviewer-{name}").1)
  retitle(admin, number, "The new paper of {name}")
  save_a_set(admin, other, leaver_id)
  Customer {
    people: [user],
    staff: [copy admin],  // They may see every user's data.
    staff_only: [
      "/_calls/people/*", "/_calls/directory/*", "/_calls/samples/*", "/_calls/months/*",
      "/_calls/manuscripts/enter", "/_calls/manuscripts/amend", "/_calls/sets/*",
    ],
    refused: [(signed_out, "/_calls/account/me"), (editor, "/_calls/people/*")],
    leavers: [(leaver, admin.new_call(Server.people.set_disabled(leaver_id, true)))],
  }
}

// The test copies these requests, since it can't make up one that fits a slip.
fn change_own_lines(user: TestClient, number: Str) {
  wait_days(1)
  today = user.send(Server.register.list(none)).today
  user.send(correcting(user, 5, today, number: number))
  user.send(striking(user, 6, number))
}

// This gives the leaver a paper to lose, and the test a handover of each kind to copy.
fn take_through_review(office: TestClient, number: Str, editor_id: Text, reviewer_id: Text) {
  assigning = NewHandover { kind: :assigned, editor_id }
  sending = NewHandover { kind: :sent_for_review, reviewer_ids: [reviewer_id] }
  today = office.send(Server.register.list(none)).today
  for new in [
    assigning,
    NewHandover { kind: :handed_back, on: today },
    assigning,
    sending,
    NewHandover { kind: :declined, seat: 1 },
    sending,
    NewHandover { kind: :recalled, seat: 1 },
    sending,
    NewHandover { kind: :reported, seat: 1 },
    NewHandover { kind: :decided, decision: :minor_revision },
    NewHandover { kind: :letter_sent, decision: :minor_revision },
  ] {
    record(office, new, Why { reason: :heard_later }, number)
  }
}

// The draft gives the test a line of each kind, and each touch, to copy.
fn save_a_set(office: TestClient, number: Str, id: Text) {
  today = office.send(Server.register.list(none)).today
  kinds = Kind.all.filter(kind => kind != :submitted)
  of_any_kind = NewLine {
    kind: :assigned,
    on: today,
    editor_id: id,
    reviewer_id: id,
    decision: :accept,
  }

  touches = List.filled_by(kinds.size, at => adding(at, NewLine { ..of_any_kind, kind: kinds[at] }))
  to_added = Touch { line: :entry(2), act: :move_below(:added(0)) }
  more: List<Touch> = [
    redating(1, today),
    striking_out(3),
    moving_above(5, 4),
    moving_below(6, 7),
    to_added,
  ]
  for touch in touches + more { _ = preview(office, [touch], number) }
  _ = preview(office, more + touches, number)
  office.send(
    saving(office, [adding(1, NewLine { kind: :resubmitted, on: today })], number: number)
  )
}

fn retitle(office: TestClient, number: Str, title: Title) {
  shown = sheet_of(office, number).heading else panic("the office may amend it")
  author_ids = shown.authors.map(it => copy it.id)
  (heading, why) = (Heading { title, author_ids }, Why { reason: :mistyped })
  office.send(Server.manuscripts.amend(seen_by(office, number), heading, why))
}
