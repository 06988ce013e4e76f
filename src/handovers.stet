// Recording that a manuscript has passed from one desk to another.
import calls { Seen }
import time { Date }
import server/backend { ServerZone, Tx, User }
import server/private_rows { Private }
import ../share/custody { Decision }
import ../share/kinds { Kind }
import ./access { Dossier }
import ./calendar
import ./directory
import ./handover { Handover, Seat, Step }
import ./parties
import ./state { journal, State }
import ./summary { Edition }
import ./writing { Why }

// Each kind reads only the fields that it needs. With no day, it happened today.
pub data NewHandover {
  kind: Kind,
  on: Date? = none,
  editor_id: Text? = none,
  reviewer_ids: List<Text> = [],
  seat: Int? = none,
  decision: Decision? = none,
}

// Sending to several reviewers writes a line for each. If one is refused, none is saved.
export mutation record(
  user: User,
  edit db: State,
  edit tx: Tx,
  zone: ServerZone,
  seen: Seen<Edition>,
  new: NewHandover,
  why: Why,
) {
  opened = writing.open_unchanged(db, user, seen)
  if not parties.may_record_kind(opened.party, new.kind) {
    fail calls.forbidden("That handover isn't yours to record.")
  }

  today = calendar.today(tx.now, zone)
  on = new.on else today
  writing.check_day(on, today)
  steps: List<Step> = if new.kind is :sent_for_review {
    seat_reviewers(edit db, tx, opened, new.reviewer_ids).map(seat => Step.sent_for_review(seat))
  } else {
    [step_for(tx, opened, new)]
  }

  var written = copy opened.slip
  for step in steps {
    handover = Handover { step, on }
    change = written.recording(handover) catch misfit {
      fail writing.refusal(opened, misfit, handover)
    }

    writing.add_entry(edit db, opened.number, edit written, change, opened.party, today, why)
  }
}

fn step_for(tx: Tx, opened: Dossier, new: NewHandover) -> Step {
  match new.kind {
    :sent_back => :sent_back
    :assigned => :assigned(directory.chosen_editor(tx, opened.slip, new.editor_id))
    :handed_back => :handed_back
    :reported => :reported(chosen_seat(opened, new.seat))
    :declined => :declined(chosen_seat(opened, new.seat))
    :recalled => :recalled(chosen_seat(opened, new.seat))
    :decided => :decided(chosen_decision(new.decision))
    :letter_sent => :letter_sent(chosen_decision(new.decision))
    :resubmitted => :resubmitted
    :withdrawn => :withdrawn
    :submitted | :sent_for_review => panic("record deals with these")
  }
}

// A reviewer always answers for themselves, whatever seat they send.
fn chosen_seat(opened: Dossier, seat: Int?) -> Seat {
  if parties.own_seat(opened.party) is some(own) { return own }
  if seat is some(chosen) and 1 <= chosen <= opened.reviewer_ids.size { return chosen }
  fail calls.invalid("Choose a reviewer.", field: "seat")
}

fn chosen_decision(decision: Decision?) -> Decision {
  decision else fail calls.invalid("Choose a decision.", field: "decision")
}

// Returns these people's seats, giving the next free one to each who is new to the manuscript.
fn seat_reviewers(edit db: State, tx: Tx, opened: Dossier, ids: [Text]) -> List<Seat> {
  if ids.is_empty() {
    fail calls.invalid("Choose at least one reviewer.", field: "reviewer_ids")
  }

  var seated = copy opened.reviewer_ids, seats = List<Seat>()
  for id in ids {
    directory.check_reviewer(tx, opened.slip, id)
    if not seated.has(id) { seated.push(id) }
    seats.push((seated.find(id) else never) + 1)
  }

  db.reviewers.put(opened.number, Private(journal, seated))
  seats
}
