// Members come and go at random, and an author on the staff reads her lists after each step.
import server/scenarios { TestClient }
import ../share/roles { Role }
import ./account { joined }
import ./handovers { NewHandover }
import ./main { play }
import ./manuscripts
import ./people { id_of, invited }
import ./directory
import ./testing/casts { Journal }
import ./testing/days { wait_days }
import ./testing/starts { submitted }
import ./testing/steps { listing, record, recording }

// Wen is on another paper's slip, and so on Ann's lists, but hasn't accepted her invitation.
type Who = tam | uma | wen
type Event = is_invited | accepts | joins | has_invitation_withdrawn | is_sent_the_paper

fn invite(cast: Journal, who: Who) {
  _ = cast.office.post_call(Server.people.invite(who.name, "{who.name}@example.com", :member))
}

fn happen(cast: Journal, who: Who, event: Event) {
  wait_days(1)  // so that no mail is held back
  found = cast.office.send(Server.people.list()).first_where(it => it.name == who.name)
  (id, is_in) = (found?.id else "", found?.is_invited == false)
  match event {
    :is_invited => invite(cast, who)
    :accepts => if not is_in { _ = invited(who.name) }
    :joins => if found is none { _ = joined(who.name) }
    :has_invitation_withdrawn => _ = cast.office.post_call(Server.people.withdraw(id))
    :is_sent_the_paper => {
      sending = NewHandover { kind: :sent_for_review, reviewer_ids: [id] }
      _ = cast.ed.post_call(recording(cast.ed, sending))
    }
  }
}

fn lists_sent_to(person: TestClient, role: Role) -> List<Text> {
  var replies =
    [false, true].map(is_sample => person.post_call(Server.directory.contacts(is_sample)))
  if role is :managing_editor { replies.push(person.post_call(Server.people.list())) }
  expect replies.all(reply => reply.status() == 200)
  replies.map(reply => copy reply.body)
}

test "an author's lists stay the same whoever is invited, joins, or is sent her paper" (
  is_managing_editor: Bool,
  is_taken_off: Bool,
  events: [(Who, Event); 10],
) with scenarios {
  set_time_limit(5m)
  play(() => {
    (cast, role) = (submitted(), if is_managing_editor { Role.managing_editor } else { :editor })
    cast.office.send(Server.people.set_role(cast.ann_id, role))
    record(cast.office, NewHandover { kind: :assigned, editor_id: cast.ed_id })
    if is_taken_off { cast.office.send(listing(cast.office, [cast.rae_id])) }

    invite(cast, :wen)
    number = cast.sol.send(Server.manuscripts.submit("Dunes", ""))
    record(cast.office, NewHandover { kind: :assigned, editor_id: cast.ann_id }, number: number)
    sending = NewHandover { kind: :sent_for_review, reviewer_ids: [id_of(cast.office, "wen")] }
    record(cast.ann, sending, number: number)

    at_first = lists_sent_to(cast.ann, role)
    expect at_first.all(sent => sent.contains("wen@example.com"))
    figures = cast.ann.send(Server.directory.workloads(false, ""))
    for (who, event) in events {
      happen(cast, who, event)
      expect lists_sent_to(cast.ann, role) == at_first
      expect cast.ann.send(Server.directory.workloads(false, "")) == figures
    }
  })
}
