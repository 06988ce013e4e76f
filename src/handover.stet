// One thing that happened to a manuscript.
import time { Date }
import ../share/custody { Decision }
import ../share/kinds { Kind }

// A reviewer's number on one manuscript, as in "Reviewer 2". A slip has only these, and never a
// reviewer's name or account.
pub type Seat = Int where it >= 1

pub type Step =
  | submitted
  | sent_back
  | assigned(editor_id: Text)
  | handed_back
  | sent_for_review(Seat)
  | reported(Seat)
  | declined(Seat)
  | recalled(Seat)
  | decided(Decision)
  | letter_sent(Decision)
  | resubmitted
  | withdrawn

pub data Handover { step: Step, on: Date }

// The reviewer that a step is about, if any.
pub fn Step.seat(self) -> Seat? {
  match self {
    :sent_for_review(seat) | :reported(seat) | :declined(seat) | :recalled(seat) => seat
    else => none
  }
}

// The editor that a step assigns, if any.
pub fn Step.editor_id(self) -> Text? {
  if self is :assigned(id) { id } else { none }
}

pub table Step.kind(self) -> Kind {
  :submitted          => :submitted
  :sent_back          => :sent_back
  :assigned(_)        => :assigned
  :handed_back        => :handed_back
  :sent_for_review(_) => :sent_for_review
  :reported(_)        => :reported
  :declined(_)        => :declined
  :recalled(_)        => :recalled
  :decided(_)         => :decided
  :letter_sent(_)     => :letter_sent
  :resubmitted        => :resubmitted
  :withdrawn          => :withdrawn
}
