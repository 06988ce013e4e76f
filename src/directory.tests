// Who is on whose list of people.
import server/scenarios { TestClient }
import ./account { signed_in }
import ./handovers { NewHandover }
import ./journal { record, seen_by }
import ./main { play_with }
import ./manuscripts { Heading }
import ./people { invited }
import ./writing { Why }

// Margo and Moira are managing editors, and Edwin and Florence are editors.
data Masthead {
  margo: TestClient,
  moira: TestClient,
  edwin: TestClient,
  florence: TestClient,
  edwin_id: Text,
  florence_id: Text,
}

const the_staff: List<Text> = ["Edwin", "Florence", "Margo", "Moira"]

fn masthead() -> Masthead {
  ((edwin, edwin_id), (florence, florence_id)) =
    (invited("Edwin", :editor), invited("Florence", :editor))
  moira = invited("Moira", :managing_editor).0
  Masthead { margo: signed_in("admin"), moira, edwin, florence, edwin_id, florence_id }
}

fn play_with_margo(scene: fn()) { play_with(["ADMIN_NAME=Margo"], scene) }

// Whom their forms offer.
fn offered_to(person: TestClient) -> List<Text> {
  person.send(Server.directory.contacts(false)).map(contact => copy contact.name)
}

fn on_people(person: TestClient) -> List<Text> {
  person.send(Server.people.list()).map(listed => copy listed.name).sorted()
}

// Returns the paper's number.
fn submit_and_assign(staff: Masthead, author: TestClient, editor_id: Text) -> Text {
  number = author.send(Server.manuscripts.submit("Tides", ""))
  record(staff.margo, NewHandover { kind: :assigned, editor_id }, number: number)
  number
}

fn send_for_review(editor: TestClient, number: Str, reviewer_id: Text) {
  record(
    editor,
    NewHandover { kind: :sent_for_review, reviewer_ids: [reviewer_id] },
    number: number,
  )
}

test "an editor's list doesn't gain the reviewer who is invited for her paper" with scenarios {
  play_with_margo(() => {
    staff = masthead()
    number = submit_and_assign(staff, staff.florence, staff.edwin_id)
    expect offered_to(staff.florence) == the_staff

    raquel_id = invited("Raquel").1
    expect offered_to(staff.edwin).has("Raquel")
    send_for_review(staff.edwin, number, raquel_id)
    expect offered_to(staff.florence) == the_staff

    record(staff.edwin, NewHandover { kind: :decided, decision: :reject })
    record(staff.margo, NewHandover { kind: :letter_sent, decision: :reject })
    expect offered_to(staff.florence) == the_staff
  })
}

test "a managing editor's lists have other papers' reviewers but not her own, even once she's off it"
    with scenarios {
  play_with_margo(() => {
    staff = masthead()
    hers = submit_and_assign(staff, staff.moira, staff.edwin_id)
    florences = submit_and_assign(staff, staff.florence, staff.edwin_id)
    send_for_review(staff.edwin, florences, invited("Raquel").1)
    send_for_review(staff.edwin, hers, invited("Solomon").1)
    with_raquel = the_staff + ["Raquel"]
    expect on_people(staff.moira) == with_raquel and offered_to(staff.moira) == with_raquel

    heading = Heading { title: "Tides", author_ids: [invited("Boris").1] }
    why = Why { reason: :wrong_person }
    staff.margo.send(Server.manuscripts.amend(seen_by(staff.margo), heading, why))
    expect on_people(staff.moira) == with_raquel and offered_to(staff.moira) == with_raquel
    expect on_people(staff.margo) == (the_staff + ["Boris", "Raquel", "Solomon"]).sorted()
  })
}
