// Correcting a line, or striking it out. Either adds an entry, and leaves the earlier one.
import calls { Seen }
import time { Date }
import server/backend { ServerZone, Tx, User }
import ../share/custody { Decision }
import ./access { Dossier }
import ./calendar
import ./directory
import ./handover { Handover, Step }
import ./parties
import ./slip { Line }
import ./state { State }
import ./summary { Edition }
import ./writing { Why }

// What a line should have said. An editor or a decision that's left out stays as it is.
pub data Correction { on: Date, editor_id: Text? = none, decision: Decision? = none }

export mutation correct(
  user: User,
  edit db: State,
  edit tx: Tx,
  zone: ServerZone,
  seen: Seen<Edition>,
  entry_number: Int,
  correction: Correction,
  why: Why,
) {
  opened = writing.open_unchanged(db, user, seen)
  line = own_line(opened, entry_number)
  today = calendar.today(tx.now, zone)
  writing.check_day(correction.on, today)

  step = corrected_step(tx, opened, line.handover.step, correction)
  handover = Handover { step, on: correction.on }
  if handover == line.handover { fail calls.invalid("That's what the line already says.") }
  change = opened.slip.correcting(line.entry, handover) catch misfit {
    fail writing.refusal(opened, misfit, handover)
  }

  writing.write(edit db, opened, change, today, why)
}

export mutation strike(
  user: User,
  edit db: State,
  edit tx: Tx,
  zone: ServerZone,
  seen: Seen<Edition>,
  entry_number: Int,
  why: Why,
) {
  opened = writing.open_unchanged(db, user, seen)
  line = own_line(opened, entry_number)
  if line.handover.step is :submitted {
    fail calls.invalid("Every slip starts with a submission. Record a withdrawal instead.")
  }

  change = opened.slip.striking(line.entry) catch misfit {
    fail writing.refusal(opened, misfit, none)
  }

  writing.write(edit db, opened, change, calendar.today(tx.now, zone), why)
}

fn own_line(opened: Dossier, entry_number: Int) -> Line {
  visible = opened.visible_entries()
  if not (1 <= entry_number <= visible.size) { fail calls.invalid("The slip has no such entry.") }
  line = opened.slip.lines().first_where(line => line.entry == visible[entry_number - 1])
    else fail calls.invalid("That line has been changed or struck out. Look at the slip again.")
  if not parties.may_replace(opened.party, opened.slip.entries[line.entry]) {
    fail calls.forbidden("That line isn't yours to change. Ask the office.")
  }

  line
}

fn corrected_step(tx: Tx, opened: Dossier, step: Step, correction: Correction) -> Step {
  match step {
    :assigned(_) if correction.editor_id is not none =>
      :assigned(directory.chosen_editor(tx, opened.slip, correction.editor_id))
    :decided(decision) => :decided(correction.decision else decision)
    :letter_sent(decision) => :letter_sent(correction.decision else decision)
    else => step
  }
}
