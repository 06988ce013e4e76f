// One thing that happened to a manuscript.
import time { Date }
import ../share/custody { Decision }

// A reviewer's number on one manuscript, as in "Reviewer 2". A slip has only these, and never a
// reviewer's name or account.
pub type Seat = Int where it >= 1

pub type Step =
  | submitted
  | sent_back
  | assigned(editor_id: Text)
  | handed_back
  | sent_for_review(Seat)
  | reported(Seat)
  | declined(Seat)
  | recalled(Seat)
  | decided(Decision)
  | letter_sent(Decision)
  | resubmitted
  | withdrawn

pub data Handover { step: Step, on: Date }

// The reviewer that a step is about, if any.
pub fn Step.seat(self) -> Seat? {
  match self {
    :sent_for_review(seat) | :reported(seat) | :declined(seat) | :recalled(seat) => seat
    else => none
  }
}
