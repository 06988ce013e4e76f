import test_tabs { css }
import server/scenarios { TestClient, anonymous, checkpoint }
import ./account { mailed_code, signed_in }
import ./handovers { NewHandover }
import ./main { play }
import ./manuscripts { Heading }
import ./people
import ./reset
import ./writing { Why }
import ../share/roles { Role }
import ./testing/days { wait_days }
import ./testing/starts { in_review }
import ./testing/steps { record, recording, refusal, row, seen_by }

// Returns someone whom the admin has invited, and their account's id.
pub fn invited(name: Str, role: Role = :member) -> (TestClient, Text) {
  (admin, since) = (signed_in("admin"), checkpoint())
  login = name.lower_ascii()
  admin.send(Server.people.invite(name, "{login}@example.com", role))
  anonymous().send(Server.reset.set_password(mailed_code(login, since), "a-password"))
  (signed_in(login), id_of(admin, login))
}

pub fn id_of(staff: TestClient, name: Str) -> Text {
  everyone = staff.send(Server.people.list())
  copy (everyone.first_where(it => it.email == "{name}@example.com") else panic("not listed")).id
}

test "a managing editor invites another, demotes them, and disables them"
    with scenarios, test_tabs {
  play(() => {
    (office, since) = (signed_in("admin").open_tab("/account"), checkpoint())
    office.click("People")
    office.type("Their name", "ann")
    office.type("Their email", "ann@example.com")
    office.type("Their role", "managing_editor")
    office.click("Invite")
    anonymous().send(Server.reset.set_password(mailed_code("ann", since), "a-password"))

    ann = signed_in("ann")
    expect ann.send(Server.people.list()).size == 2
    office.click("Change ann@example.com")
    office.click("Make a member")
    expect ann.send(Server.people.list()) fails e and e.kind is :forbidden
    office.click("Change ann@example.com")
    office.click("Disable")
    expect ann.send(Server.people.list()) fails e and e.kind is :signed_out
  })
}

test "an editor can't invite, promote or disable anyone" with scenarios {
  play(() => {
    ((ann, ann_id), (_, bo_id)) = (invited("ann", :editor), invited("bo"))
    inviting = Server.people.invite("cy", "cy@example.com", :member)
    expect ann.send(inviting) fails e and e.kind is :forbidden
    expect ann.send(Server.people.set_role(ann_id, :managing_editor)) fails e
      and e.kind is :forbidden
    expect ann.send(Server.people.set_disabled(bo_id, true)) fails e and e.kind is :forbidden
  })
}

test "a managing editor can disable another, even the first, but not themselves" with scenarios {
  play(() => {
    ((ann, ann_id), first) = (invited("ann", :managing_editor), signed_in("admin"))
    ann.send(Server.people.set_disabled(id_of(ann, "admin"), true))
    expect first.send(Server.people.list()) fails e and e.kind is :signed_out
    expect ann.send(Server.people.set_disabled(ann_id, true)) fails e and e.kind is :forbidden
  })
}

test "someone whose invitation is withdrawn and sent again is still the person on the slip"
    with scenarios {
  play(() => {
    cast = in_review()
    cast.office.send(Server.people.invite("Mo", "mo@example.com", :managing_editor))
    cast.office.send(Server.people.invite("Tam", "tam@example.com", :member))
    (mo_id, tam_id) = (id_of(cast.office, "mo"), id_of(cast.office, "tam"))
    heading = Heading { title: "Tides", author_ids: [cast.ann_id, mo_id] }
    why = Why { reason: :authors_request }
    cast.office.send(Server.manuscripts.amend(seen_by(cast.office), heading, why))
    record(cast.ed, NewHandover { kind: :sent_for_review, reviewer_ids: [tam_id] })

    wait_days(8)  // Their links have expired.
    for id in [mo_id, tam_id] { cast.office.send(Server.people.withdraw(id)) }
    ((mo, mos_id_now), (tam, _)) = (invited("Mo", :managing_editor), invited("Tam"))
    expect row(mo).reviewers == "" and row(mo).capacity is :author
    expect row(tam).position.status == "Awaiting your report"
    sending = NewHandover { kind: :sent_for_review, reviewer_ids: [mos_id_now] }
    expect refusal(cast.ed, recording(cast.ed, sending))
      == "An author can't review their own paper."
  })
}

test "withdrawing an invitation ends its link for good, but can't shut out someone who has accepted"
    with scenarios, test_tabs {
  play(() => {
    (office, since) = (signed_in("admin"), checkpoint())
    office.send(Server.people.invite("Tam", "tam@example.com", :member))
    (id, old_code) = (id_of(office, "tam"), mailed_code("tam", since))
    by_old_link = Server.reset.set_password(old_code, "a-password")
    tab = office.open_tab("/people")
    tab.click("Change tam@example.com")
    tab.click("Withdraw the invitation")
    expect tab.texts(css("td .badge")) == ["Invitation withdrawn"]
    expect anonymous().send(by_old_link) fails _

    office.send(Server.people.invite("Tam", "Tam@Example.com", :member))
    expect anonymous().send(by_old_link) fails _
    expect invited("Tam").1 == id
    expect refusal(office, Server.people.withdraw(id)) == "They've already accepted."
  })
}

test "an invitation doesn't bring back someone who has left" with scenarios {
  play(() => {
    (office, (_, id)) = (signed_in("admin"), invited("Tam"))
    office.send(Server.people.set_disabled(id, true))
    expect refusal(office, Server.people.invite("Tam", "tam@example.com", :member))
      .contains("already has an account")
    expect anonymous().send(Server.account.sign_in("tam@example.com", "a-password")) fails _
  })
}

test "someone whose invitation was withdrawn can't join under a second account" with scenarios {
  play(() => {
    office = signed_in("admin")
    office.send(Server.people.invite("Tam", "tam@example.com", :member))
    office.send(Server.people.withdraw(id_of(office, "tam")))
    wait_days(1)  // so that the invitation's mail isn't taken for the code's
    since = checkpoint()
    anonymous().send(Server.account.join("Tam", "tam@example.com", "a-password", none))
    joining = Server.account.join("Tam", "tam@example.com", "a-password", mailed_code("tam", since))
    expect refusal(anonymous(), joining) == "That account has been disabled."
    expect office.send(Server.people.list()).size == 2
  })
}
