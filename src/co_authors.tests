// Listing as an author someone who was given another part by mistake.
import calls { ExportCall }
import test_tabs { css }
import server/scenarios { TestClient }
import ./account { signed_in }
import ./draft { NewLine }
import ./handovers { NewHandover }
import ./people { invited }
import ./register
import ./writing { Why }
import ./testing/casts { id, margo }
import ./testing/days { june, may }
import ./testing/starts { annikas, with_three_papers }
import ./testing/steps {
  correcting, listing, record, recording, refusal, saving, send_for_review, striking, wrong_person,
}
import ./testing/touches { adding }

with scenarios, test_tabs

fn reassigning(entry_number: Int, editor: Str) -> ExportCall<()> {
  correcting(margo(), entry_number, june(1), editor_id: id(editor), why: wrong_person)
}

fn because_of(line: Str) -> Text {
  "Someone who has edited or reviewed it can't be its author. If “{line}” on 1 Jun 2027 is a mistake, correct that line or strike it out first."
}

// She's sent just what Annika is, and can't find the paper by a reviewer's name.
fn check_is_only_an_author(moira: TestClient) {
  for day in [june(1), may(10)] {
    asking = Server.register.slip(annikas, day, false)
    expect moira.send(asking) == signed_in("annika").send(asking)
    tab = moira.open_tab("/manuscripts/{annikas}?as_of={day}")
    expect tab.texts(css(".custody dd"))[0] == "Reviewer 1 and Reviewer 2"
  }

  expect moira.open_tab("/manuscripts?search=Solomon").count(css(".title")) == 0
}

test "a co-author who was assigned by mistake can be listed once that line is corrected" {
  set_time_limit(2m)
  with_three_papers(() => {
    (moira, moira_id) = invited("Moira", :managing_editor)
    with_moira: List<Text> = [id("annika"), moira_id]
    assigning = NewHandover { kind: :assigned, editor_id: moira_id }
    record(each(margo(), moira), assigning, Why { note: "Solomon is late" })
    expect moira.open_tab("/manuscripts?search=Solomon").count(css(".title")) == 1
    expect refusal(margo(), listing(margo(), with_moira)) == because_of("Assigned to an editor")

    margo().send(reassigning(5, "florence"))
    margo().send(listing(margo(), with_moira))
    check_is_only_an_author(moira)
    expect refusal(margo(), reassigning(6, "moira")) == "An author can't edit their own paper."
  })
}

test "one who was sent it by mistake can be listed once that sending is struck out" {
  set_time_limit(2m)
  with_three_papers(() => {
    (moira, moira_id) = invited("Moira", each(:managing_editor, :member))
    with_moira: List<Text> = [id("annika"), moira_id]
    send_for_review(signed_in("edwin"), annikas, ["moira"])
    expect refusal(margo(), listing(margo(), with_moira)) == because_of("Sent for review")

    // Declining leaves the sending on the slip.
    record(moira, NewHandover { kind: :declined, seat: 3 }, Why { note: "It's my own paper" })
    expect refusal(margo(), listing(margo(), with_moira)) == because_of("Sent for review")

    for entry_number in [6, 5] { margo().send(striking(margo(), entry_number)) }
    margo().send(listing(margo(), with_moira))
    check_is_only_an_author(moira)

    again = NewHandover { kind: :sent_for_review, reviewer_ids: [moira_id] }
    in_draft = adding(1, NewLine { kind: :sent_for_review, on: june(1), reviewer_id: moira_id })
    for call in [recording(margo(), again), saving(margo(), [in_draft])] {
      expect refusal(margo(), call).ends_with("An author can't review their own paper.")
    }
  })
}
