// Recording that a manuscript has passed from one desk to another.
import calls { Seen }
import time { Date }
import server/backend { ServerZone, Tx, User }
import ../share/custody { Decision }
import ../share/kinds { Kind }
import ./choices
import ./conflicts
import ./directory
import ./edition { Edition }
import ./handover { Handover, Seat, Step }
import ./parties
import ./refusals
import ./state { State }
import ./writing { Pen, Why }

// Each kind reads only the fields that it needs. With no day, it happened today.
pub data NewHandover {
  kind: Kind,
  on: Date? = none,
  editor_id: Text? = none,
  reviewer_ids: List<Text> = [],
  seat: Int? = none,
  decision: Decision? = none,
}

// Sending to several reviewers writes a line for each. If one is refused, none is saved.
export mutation record(
  user: User,
  edit db: State,
  edit tx: Tx,
  zone: ServerZone,
  seen: Seen<Edition>,
  new: NewHandover,
  why: Why,
) {
  var pen = Pen(db, tx, zone, user, seen)
  if not parties.may_record_kind(pen.party, new.kind) {
    fail calls.forbidden(refusals.not_yours_to_record)
  }

  on = new.on else pen.today
  choices.check_day(on, pen.today)
  steps: List<Step> = if new.kind is :sent_for_review {
    seat_reviewers(edit db, tx, edit pen, new.reviewer_ids).map(seat => Step.sent_for_review(seat))
  } else {
    [checked_step(tx, pen, new)]
  }

  spec (number, seen_slip) = (pen.number, pen.slip)
  for step in steps {
    invariant pen.number == number and pen.slip.continues(seen_slip)
    invariant state.saved_slip(db, number) == pen.slip
    invariant identical(db.slips, old db.slips) or db.slips.differs_only_at(old db.slips, number)
    invariant writing.keeps_notes(old db.notes, db.notes)

    handover = Handover { step, on }
    change = pen.slip.recording(handover) catch misfit { fail pen.refusal(misfit, handover) }
    pen.write(edit db, change, why)
  }
}

fn checked_step(tx: Tx, pen: Pen, new: NewHandover) -> Step {
  step = choices.new_step(new.kind, new.editor_id, new.decision, () => seat_meant(pen, new.seat))
  if step is :assigned(id) { directory.check_may_edit(tx.members.get(id), pen.slip, id) }
  step
}

// A reviewer always answers for themselves, whatever seat they send.
fn seat_meant(pen: Pen, sent: Int?) -> Seat? {
  if parties.own_seat(pen.party) is some(own) { return own }
  if sent is some(seat) and 1 <= seat <= pen.reviewer_ids.size { seat } else { none }
}

fn seat_reviewers(edit db: State, tx: Tx, edit pen: Pen, ids: [Text]) -> List<Seat> {
  if ids.is_empty() {
    fail calls.invalid("Choose at least one reviewer.", field: "reviewer_ids")
  }

  var seats = List<Seat>()
  for id in ids {
    directory.check_may_review(tx.members.get(id), pen.slip, id)
    conflicts.check_not_todays_editor(pen.slip, id)
    seats.push(pen.seat(edit db, id))
  }

  seats
}
