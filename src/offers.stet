// What a slip offers to record, so that the page shows only what the server would allow.
import ../share/custody { Decision }
import ../share/kinds { Kind }
import ./access { Dossier }
import ./assignment { only_seat }
import ./handover { Step }
import ./parties
import ./route { Route }

// `next` could happen now, with the likeliest first. `late` is all that the reader may enter for an
// earlier day. `decision` is the one whose letter is waiting to be sent.
pub data Offers {
  next: List<Kind> = [],
  late: List<Kind> = [],
  decision: Decision? = none,
  may_draft: Bool = false,
}

pub fn Offers.new(opened: Dossier) -> Offers {
  var next = List<Kind>(), decision: Decision? = none
  for step in possible_steps(opened) {
    if not parties.may_record(opened.party, step) or next.has(step.kind()) { continue }
    next.push(step.kind())
    if step is :letter_sent(made) { decision = made }
  }

  Offers {
    next,
    late: Kind.all.filter(kind => parties.may_record_kind(opened.party, kind)),
    decision,
    may_draft: parties.may_draft(opened.party),
  }
}

fn possible_steps(opened: Dossier) -> List<Step> {
  match opened.contents {
    :own(own) => if own.open_reviews.is_empty() {
      []
    } else {
      [:reported(only_seat), :declined(only_seat)]
    }
    :whole(saved) => {
      course = saved.route()
      candidates(course).filter(step => course.allows(step))
    }
  }
}

// A step of each kind that might fit, with a stand-in for any choice that's still to be made.
fn candidates(course: Route) -> List<Step> {
  seats = course.open_reviews.map(review => review.seat)
  var steps = seats.map(seat => Step.reported(seat))
  steps.extend([
    :sent_for_review((seats.max() else 0) + 1),
    :decided(:accept),
    :letter_sent(course.decision else :accept),
    :resubmitted,
    :assigned(""),
    :sent_back,
  ])

  for seat in seats { steps.extend([:declined(seat), :recalled(seat)]) }
  steps.extend([:handed_back, :withdrawn])
  steps
}
