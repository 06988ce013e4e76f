// Listing as an author someone who was given another part by mistake.
import calls { ExportCall }
import test_tabs { css }
import server/scenarios { TestClient }
import ./account { signed_in }
import ./corrections { Correction }
import ./draft { NewLine }
import ./handovers { NewHandover }
import ./manuscripts { Heading }
import ./people { invited }
import ./register
import ./writing { Why }
import ./testing/casts { id, margo }
import ./testing/days { june, may }
import ./testing/starts { annikas, with_three_papers }
import ./testing/steps { record, recording, refusal, saving, seen_by, send, striking }
import ./testing/touches { adding }

with scenarios, test_tabs

const wrong_person = Why { reason: :wrong_person }

fn listing_moira() -> ExportCall<()> {
  heading = Heading { title: "Annika's paper", author_ids: [id("annika"), id("moira")] }
  Server.manuscripts.amend(seen_by(margo()), heading, wrong_person)
}

fn reassigning(entry_number: Int, editor: Str) -> ExportCall<()> {
  correction = Correction { on: june(1), editor_id: id(editor) }
  Server.corrections.correct(seen_by(margo()), entry_number, correction, wrong_person)
}

fn because_of(line: Str) -> Text {
  "Someone who has edited or reviewed it can't be its author. If “{line}” on 1 Jun 2027 is a mistake, correct that line or strike it out first."
}

// She's sent just what Annika is, and can't find the paper by a reviewer's name.
fn check_is_only_an_author(moira: TestClient) {
  for day in [june(1), may(10)] {
    asking = Server.register.slip(annikas, day, false)
    expect moira.send(asking) == signed_in("annika").send(asking)
    tab = moira.open_tab("/manuscripts/{annikas}?as_of={day}")
    expect tab.texts(css(".custody dd"))[0] == "Reviewer 1 and Reviewer 2"
  }

  expect moira.open_tab("/manuscripts?search=Solomon").count(css(".title")) == 0
}

test "a co-author who was assigned by mistake can be listed once that line is corrected" {
  set_time_limit(2m)
  with_three_papers(() => {
    (moira, moira_id) = invited("Moira", :managing_editor)
    assigning = NewHandover { kind: :assigned, editor_id: moira_id }
    record(each(margo(), moira), assigning, Why { note: "Solomon is late" })
    expect moira.open_tab("/manuscripts?search=Solomon").count(css(".title")) == 1
    expect refusal(margo(), listing_moira()) == because_of("Assigned to an editor")

    margo().send(reassigning(5, "florence"))
    margo().send(listing_moira())
    check_is_only_an_author(moira)
    expect refusal(margo(), reassigning(6, "moira")) == "An author can't edit their own paper."
  })
}

test "one who was sent it by mistake can be listed once that sending is struck out" {
  set_time_limit(2m)
  with_three_papers(() => {
    (moira, moira_id) = invited("Moira", each(:managing_editor, :member))
    send(signed_in("edwin"), annikas, ["moira"])
    expect refusal(margo(), listing_moira()) == because_of("Sent for review")

    // Declining leaves the sending on the slip.
    record(moira, NewHandover { kind: :declined, seat: 3 }, Why { note: "It's my own paper" })
    expect refusal(margo(), listing_moira()) == because_of("Sent for review")

    for entry_number in [6, 5] { margo().send(striking(margo(), entry_number)) }
    margo().send(listing_moira())
    check_is_only_an_author(moira)

    again = NewHandover { kind: :sent_for_review, reviewer_ids: [moira_id] }
    in_draft = adding(1, NewLine { kind: :sent_for_review, on: june(1), reviewer_id: moira_id })
    for call in [recording(margo(), again), saving(margo(), [in_draft])] {
      expect refusal(margo(), call).ends_with("An author can't review their own paper.")
    }
  })
}
