// What a single form and a draft both say when they refuse a change.
import calls { CallError }
import time { Date }
import ../share/words
import ./handover { Handover }
import ./route { Misfit }

pub const not_yours_to_record: Str = "That handover isn't yours to record."
pub const not_yours_to_change: Str = "That line isn't yours to change. Ask the office."
pub const not_in_your_time: Str = "You weren't its editor then. Ask the office."
pub const choose_an_editor: Str = "Choose one of the editors."
pub const editor_cannot_review: Str = "Its editor can't also be its reviewer."

pub const keeps_its_submission: Str =
  "Every slip starts with a submission. Record a withdrawal instead."

pub const already_assigned: Str = "The slip already assigns it to them. A line here would put another editor's handing back or decision in their time."

// Says why a line doesn't follow from those above it.
pub fn why_not(misfit: Misfit, submitted_on: Date) -> CallError {
  Handover { step, on } = misfit.handover
  if step is not :submitted and on < submitted_on {
    return calls.invalid("It wasn't submitted until {words.date(submitted_on)}.", field: "on")
  }

  calls.invalid(match step {
    :letter_sent(_) if misfit.stage is :decided => "The letter has to give the editor's decision."
    :assigned(_) if misfit.stage is :with_editor | :in_review => "They were already its editor."
    :sent_for_review(_) if misfit.stage is :in_review => "That reviewer already had it."
    _ if step.seat() is not none and misfit.stage is :in_review =>
      "That reviewer didn't have it then."
    else => "{quoted(misfit.handover)} doesn't fit: the slip then said “{misfit.stage.label}”."
  })
}

pub fn quoted(handover: Handover) -> Text {
  "“{handover.step.kind().label}” on {words.date(handover.on)}"
}
