// Making a handover from what someone chose, in a single form or in a draft.
//
// Both then check its day here, the people on it in directory.stet and conflicts.stet, its writer
// in parties.stet, and its place on the slip in route.stet and repeats.stet. A single form asks
// those from handovers.stet, corrections.stet and `Pen.write`, and a draft from judging.stet.
//
// They differ in these ways on purpose, which differences.tests and signatures.tests show.
// - A single form's refusal names its field. A draft's is about a line, and names none.
// - A single form first asks whose handover it is, so a second submission is just "not yours".
// - A single form doesn't tell a reviewer why a line doesn't fit. Reviewers have no drafts.
// - A single form won't send a paper to today's editor, even for an earlier day.
// - A single form checks any editor that a correction names. A draft checks only a new one.
// - A line that's given another day goes last in it in a draft. A single form tries its old place.
// - Only a single form takes an editor's own report or declining, since a set has one writer.
import calls
import time { Date }
import ../share/custody { Decision }
import ../share/kinds { Kind }
import ./corrections { Correction }
import ./handover { Seat, Step }
import ./refusals

const earliest_year = 2000

// Each kind reads only the choice that it needs. `seat` is asked only for a step about a review,
// since asking may give someone a number.
pub fn new_step(kind: Kind, editor_id: Text?, decision: Decision?, seat: fn() -> Seat?) -> Step {
  match kind {
    :submitted => fail calls.invalid("A slip has only one submission.")
    :sent_back => :sent_back
    :assigned => :assigned(chosen_editor(editor_id))
    :handed_back => :handed_back
    :sent_for_review => :sent_for_review(chosen_seat(seat()))
    :reported => :reported(chosen_seat(seat()))
    :declined => :declined(chosen_seat(seat()))
    :recalled => :recalled(chosen_seat(seat()))
    :decided => :decided(chosen_decision(decision))
    :letter_sent => :letter_sent(chosen_decision(decision))
    :resubmitted => :resubmitted
    :withdrawn => :withdrawn
  }
}

fn chosen_editor(editor_id: Text?) -> Text {
  editor_id else fail calls.invalid(refusals.choose_an_editor, field: "editor_id")
}

fn chosen_seat(seat: Seat?) -> Seat {
  seat else fail calls.invalid("Choose a reviewer.", field: "seat")
}

fn chosen_decision(decision: Decision?) -> Decision {
  decision else fail calls.invalid("Choose a decision.", field: "decision")
}

pub fn corrected_step(step: Step, correction: Correction) -> Step {
  match step {
    :assigned(id) => :assigned(correction.editor_id else id)
    :decided(decision) => :decided(correction.decision else decision)
    :letter_sent(decision) => :letter_sent(correction.decision else decision)
    else => step
  }
}

pub fn check_day(on: Date, today: Date) {
  if on > today { fail calls.invalid("That day hasn't come yet.", field: "on") }
  if on.year < earliest_year { fail calls.invalid("Check the year.", field: "on") }
}
