// Writing on a slip. Every entry is added here, so each is checked, signed and dated alike.
import calls { CallError, Seen }
import time { Date }
import server/backend { User }
import server/private_rows { Private }
import ../share/reasons { Reason }
import ../share/typed { Note }
import ../share/words
import ./access { Dossier }
import ./handover { Handover }
import ./parties
import ./route { Misfit }
import ./slip { Change, Entry, Party, Slip }
import ./state { journal, State }
import ./summary { Edition }

pub data Why { reason: Reason? = none, note: Note = "" }

const earliest_year = 2000

// Opens a slip to be written on, unless it has changed since the person saw it.
pub fn open_unchanged(db: State, user: User, seen: Seen<Edition>) -> Dossier {
  opened = access.dossier(db, user, seen.value.number)
  seen.check_unchanged(
    Edition(db.names, opened),
    message: "This slip has changed since you saw it, so nothing was saved. Look at it again first.",
  )
  opened
}

pub fn check_day(on: Date, today: Date) {
  if on > today { fail calls.invalid("That day hasn't come yet.", field: "on") }
  if on.year < earliest_year { fail calls.invalid("Check the year.", field: "on") }
}

pub fn write(edit db: State, opened: Dossier, change: Change, today: Date, why: Why) {
  var written = copy opened.slip
  add_entry(edit db, opened.number, edit written, change, opened.party, today, why)
}

// Adds an entry to `written`, and saves that under `number`.
pub fn add_entry(
  edit db: State,
  number: Str,
  edit written: Slip,
  change: Change,
  by: Party,
  today: Date,
  why: Why,
) {
  if why.reason is none and not slip.is_timely(change, today) {
    fail calls.invalid("Choose a reason.", field: "reason")
  }

  if why.reason == :other and why.note.is_blank() {
    fail calls.invalid("Say what the reason is.", field: "note")
  }

  if not why.note.is_blank() {
    db.notes.insert((number, written.entries.size), Private(journal, Text(why.note.trim())))
  }

  written.entries.push(Entry { change, by, written_on: today, reason: why.reason })
  db.slips.put(number, Private(journal, copy written))
}

// Says why a change would make no sense. `attempted` is the handover that it would have written.
pub fn refusal(opened: Dossier, misfit: Misfit, attempted: Handover?) -> CallError {
  // The line that doesn't fit may be one that a reviewer can't see.
  if parties.own_seat(opened.party) is not none {
    return calls.invalid("That doesn't fit the days on which you had the manuscript.")
  }

  Handover { step, on } = misfit.handover
  line: Text = "“{step.kind().label}” on {words.date(on)}"
  if misfit.handover != attempted {
    return calls.invalid("{line} would then make no sense. Correct or strike out that line first.")
  }

  submitted_on = opened.slip.route().submitted_on
  if step is not :submitted and on < submitted_on {
    return calls.invalid("It wasn't submitted until {words.date(submitted_on)}.", field: "on")
  }

  calls.invalid(match step {
    :letter_sent(_) if misfit.stage is :decided => "The letter has to give the editor's decision."
    :assigned(_) if misfit.stage is :with_editor | :in_review => "They were already its editor."
    :sent_for_review(_) if misfit.stage is :in_review => "That reviewer already had it."
    _ if step.seat() is not none and misfit.stage is :in_review =>
      "That reviewer didn't have it then."
    else => "{line} doesn't fit: the slip then said “{misfit.stage.label}”."
  })
}
