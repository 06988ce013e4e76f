// Correcting a line, or striking it out. Either adds an entry, and leaves the earlier one.
import calls { Seen }
import time { Date }
import server/backend { ServerZone, Tx, User }
import ../share/custody { Decision }
import ./choices
import ./directory
import ./edition { Edition }
import ./handover { Handover }
import ./parties
import ./refusals
import ./slip { Line }
import ./state { State }
import ./writing { Pen, Why }

// What a line should have said. An editor or a decision that's left out stays as it is.
pub data Correction { on: Date, editor_id: Text? = none, decision: Decision? = none }

export mutation correct(
  user: User,
  edit db: State,
  edit tx: Tx,
  zone: ServerZone,
  seen: Seen<Edition>,
  entry_number: Int,
  correction: Correction,
  why: Why,
) {
  var pen = Pen(db, tx, zone, user, seen)
  line = own_line(pen, entry_number)
  choices.check_day(correction.on, pen.today)

  step = choices.corrected_step(line.handover.step, correction)
  if step is :assigned(id) and correction.editor_id is not none {
    directory.check_may_edit(tx.members.get(id), pen.slip, id)
  }

  handover = Handover { step, on: correction.on }
  if handover == line.handover { fail calls.invalid("That's what the line already says.") }
  change = pen.slip.correcting(line.entry, handover) catch misfit {
    fail pen.refusal(misfit, handover)
  }

  pen.write(edit db, change, why)
}

export mutation strike(
  user: User,
  edit db: State,
  edit tx: Tx,
  zone: ServerZone,
  seen: Seen<Edition>,
  entry_number: Int,
  why: Why,
) {
  var pen = Pen(db, tx, zone, user, seen)
  line = own_line(pen, entry_number)
  if line.handover.step is :submitted { fail calls.invalid(refusals.keeps_its_submission) }

  change = pen.slip.striking(line.entry) catch misfit { fail pen.refusal(misfit, none) }

  pen.write(edit db, change, why)
}

fn own_line(pen: Pen, entry_number: Int) -> Line {
  visible = parties.visible_entries(pen.party, pen.slip)
  if not (1 <= entry_number <= visible.size) { fail calls.invalid("The slip has no such entry.") }
  line = pen.slip.lines().first_where(line => line.entry == visible[entry_number - 1])
    else fail calls.invalid("That line has been changed or struck out. Look at the slip again.")
  if not parties.may_replace(pen.party, pen.reviewer_ids, pen.slip.entries[line.entry]) {
    fail calls.forbidden(refusals.not_yours_to_change)
  }

  line
}
