// Where a single form and a draft answer differently, on purpose. choices.stet lists these.
import calls { ExportCall }
import server/scenarios { TestClient }
import ../share/kinds { Kind }
import ./account { signed_in }
import ./corrections { Correction }
import ./draft { NewLine, Touch }
import ./handovers { NewHandover }
import ./people
import ./register
import ./testing/casts { id, margo }
import ./testing/days { june, march, may }
import ./testing/starts { chens, with_three_papers }
import ./testing/steps {
  assign, correcting, days_of, late, preview, record, recording, refusal, row, saving,
}
import ./testing/touches { adding, redating }

with scenarios

// The words that a call is refused with, and the field that they're shown at.
fn refusal_and_field(person: TestClient, call: ExportCall<()>) -> (Text, Text?) {
  person.send(call) catch error { return (error.message, error.field) }
  ("", none)
}

test "a choice that's left out is asked for in the same words, but only a single form has its field" {
  (kind, words, field): (Kind, Text, Text?) = each(
    (:decided, "Choose a decision.", "decision"),
    (:letter_sent, "Choose a decision.", "decision"),
    (:reported, "Choose a reviewer.", "seat"),
    (:assigned, "Choose one of the editors.", "editor_id"),
  )
  with_three_papers(() => {
    office = margo()
    expect refusal_and_field(office, recording(office, NewHandover { kind })) == (words, field)

    touches = [adding(1, NewLine { kind, on: june(1) })]
    expect refusal_and_field(office, saving(office, touches)) == (words, none)
    expect preview(office, touches) fails e and e.message == words and e.field is none
  })
}

test "a second submission is nobody's to record, and a draft says why" {
  with_three_papers(() => {
    office = margo()
    expect refusal(office, recording(office, NewHandover { kind: :submitted }))
      == "That handover isn't yours to record."
    expect refusal(office, saving(office, [adding(1, NewLine { kind: :submitted, on: june(1) })]))
      == "A slip has only one submission."
  })
}

test "a report isn't recorded twice, and only its reviewer isn't told why" {
  with_three_papers(() => {
    (edwin, raquel) = (signed_in("edwin"), signed_in("raquel"))
    record(raquel, NewHandover { kind: :reported })
    didnt_have_it = "That reviewer didn't have it then."
    expect refusal(edwin, recording(edwin, NewHandover { kind: :reported, seat: 1 }))
      == didnt_have_it
    again = adding(1, NewLine { kind: :reported, on: june(1), reviewer_id: id("raquel") })
    expect preview(edwin, [again]).outcome == :refused(:added(1), didnt_have_it)
    expect refusal(raquel, recording(raquel, NewHandover { kind: :reported }))
      == "That doesn't fit the days on which you had the manuscript."
  })
}

test "a sending is checked for its day, its reviewer and its editor's time, before its reason" {
  with_three_papers(() => {
    assign(chens, "florence")
    florence = signed_in("florence")
    for (name, on, words) in [
      ("chen", june(2), "That day hasn't come yet."),
      ("chen", may(20), "An author can't review their own paper."),
      ("timur", may(20), "You weren't its editor then. Ask the office."),
    ] {
      sending = NewHandover { kind: :sent_for_review, reviewer_ids: [id(name)], on }
      expect refusal(florence, recording(florence, sending, number: chens)) == words
    }

    expect signed_in("timur").send(Server.register.slip(chens, none, false)) fails e
      and e.kind is :not_found
  })
}

test "only a draft can send a paper to today's editor, for a day before she took it over" {
  with_three_papers(() => {
    assign(chens, "florence")
    (office, florence_id) = (margo(), id("florence"))
    to_her = NewHandover { kind: :sent_for_review, reviewer_ids: [florence_id], on: may(20) }
    expect refusal_and_field(office, recording(office, to_her, late, chens))
      == ("Its editor can't also be its reviewer.", "reviewer_ids")

    in_draft = NewLine { kind: :sent_for_review, reviewer_id: florence_id, on: may(20) }
    office.send(saving(office, [adding(1, in_draft)], late, chens))
  })
}

test "a line that's given another's day keeps its place in a single form, and goes last in a draft" {
  is_in_draft = each(false, true)
  with_three_papers(() => {
    office = margo()
    to_florence = NewHandover { kind: :assigned, editor_id: id("florence"), on: may(20) }
    record(office, to_florence, late, chens)
    office.send(
      if is_in_draft {
        saving(office, [redating(2, may(20))], number: chens)
      } else {
        correcting(office, 2, may(20), number: chens)
      }
    )

    expect row(office, chens).position.holder == if is_in_draft { "Edwin" } else { "Florence" }
    expect days_of(office, chens) == [80, 12, 0, 0]
  })
}

test "an editor who has left stays on a corrected line, unless a single form names him again" {
  is_in_draft = each(false, true)
  with_three_papers(() => {
    (office, edwin_id) = (margo(), id("edwin"))
    office.send(Server.people.set_disabled(edwin_id, true))
    expect refusal(office, correcting(office, 2, march(6), editor_id: edwin_id, number: chens))
      == "Choose one of the editors."

    naming_him = Correction { on: march(6), editor_id: edwin_id }
    office.send(
      if is_in_draft {
        saving(office, [Touch { line: :entry(2), act: :correct(naming_him) }], number: chens)
      } else {
        correcting(office, 2, march(6), number: chens)
      }
    )

    expect days_of(office, chens) == [5, 87, 0, 0]
  })
}
