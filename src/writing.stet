// Writing on a slip. Nothing else can save a slip, its list of reviewers or a note (main.stet), so
// this is where every entry is signed and dated, apart from a sample's made-up past. A single
// form's change has its last checks in `Pen.write`, and a set is checked beforehand, by
// judging.stet.
import calls { CallError, Seen }
import time { Date }
import server/backend { ServerZone, Tx, User }
import server/private_rows { Private }
import ../share/reasons { Reason }
import ../share/typed { Note }
import ./access { Dossier }
import ./calendar
import ./choices
import ./conflicts
import ./edition { Edition }
import ./handover { Handover, Seat }
import ./parties
import ./refusals
import ./repeats
import ./route { Misfit }
import ./slip { Change, Details, Entry, Party, SetChange, Slip }
import ./state { journal, Notes, State }

pub data Why { reason: Reason? = none, note: Note = "" }

// One person's leave to write on one slip, today. It's the only way to change a saved slip, and
// only `Pen.new` makes one, so no mutation can skip the check of the edition or choose its date.
pub type Pen {
  pub readonly number: Text,
  pub readonly party: Party,
  pub readonly today: Date,
  pub readonly slip: Slip,
  pub readonly reviewer_ids: List<Text>,
}
  // So a new entry is never dated before the one above it.
  claim every entry in @slip.entries { entry.written_on <= @today }

// Opens a slip to be written on, unless it has changed since the person saw it.
pub fn Pen.new(db: State, tx: Tx, zone: ServerZone, user: User, seen: Seen<Edition>) -> Pen {
  claim if succeeds { result.today == calendar.today(tx.now, zone) }

  // It has the slip as it's saved now, and that's the edition that they saw.
  claim if succeeds {
    access.find_original(db, user, seen.value.number) is some(current)
      and Edition(Dossier(current, db.notes)) == seen.value
      and result.number == seen.value.number
      and result.party == current.party
      and state.saved_slip(db, result.number) == result.slip
  }

  opened = access.original(db, user, seen.value.number)
  seen.check_unchanged(
    Edition(Dossier(opened, db.notes)),
    message: "This slip has changed since you saw it, so nothing was saved. Look at it again first.",
  )

  today = calendar.today(tx.now, zone)
  if opened.slip.entries.any(entry => entry.written_on > today) {
    fail calls.invalid("The server's clock is behind, so nothing can be written here for now.")
  }

  Pen {
    number: opened.number,
    party: opened.party,
    today,
    slip: opened.slip,
    reviewer_ids: opened.reviewer_ids,
  }
}

pub fn Pen.write(edit self, edit db: State, change: Change, why: Why) {
  // The slip gains one entry, with today's date, and that's what is saved.
  claim (@number, @party, @today) == old (@number, @party, @today) and @slip.continues(old @slip)
  claim if succeeds {
    @slip.entries.size == (old @slip).entries.size + 1
      and @slip.entries.last() is some(entry)
      and (entry.change, entry.written_on, entry.reason) == (change, @today, why.reason)
      and state.saved_slip(db, @number) == @slip
  }

  // It's in the writer's name, except that an editor's own report or declining has only her seat.
  claim if succeeds and @slip.entries.last() is some(entry) {
    if @party is :editor(id)
        and (old @slip).step_of(change) is some(:reported(seat) | :declined(seat))
        and @reviewer_ids.get(seat - 1) == id {
      entry.by == :reviewer(seat)
    } else {
      entry.by == @party
    }
  }

  claim db.slips.differs_only_at(old db.slips, @number)
  claim keeps_notes(old db.notes, db.notes)

  // It reads for every earlier day just as it did.
  claim every day: Date {
    if day < @today { @slip.as_of(day) == (old @slip).as_of(day) }
  }

  by = parties.acting_as(@party, @reviewer_ids, @slip.step_of(change))
  if not parties.is_in_their_time(by, @slip, change) {
    fail calls.forbidden(refusals.not_in_your_time)
  }

  if change is :recorded(handover, place) {
    repeats.check_new_line(@slip, handover, @slip.lines()[place..])
  }

  check_reason(why, is_needed: not slip.is_timely(change, @today))
  var written = copy @slip
  written.entries.push(Entry { change, by, written_on: @today, reason: why.reason })
  if conflicts.first_sent_to_editor(@slip, written.lines(), @reviewer_ids) is not none {
    fail calls.invalid(refusals.editor_cannot_review)
  }

  save_note(edit db, @number, @slip.entries.size, why.note)
  db.slips.put(@number, Private(journal, copy written))
  @slip = written
}

// Writes a draft's changes. It checks only their reason, so the draft has to have been judged.
pub fn Pen.write_set(edit self, edit db: State, changes: [SetChange], why: Why) {
  // The slip gains an entry for each, all in the writer's name and with today's date and the one
  // reason, and that's what is saved. Otherwise it gains none.
  claim (@number, @party, @today) == old (@number, @party, @today) and @slip.continues(old @slip)
  claim if succeeds {
    start = (old @slip).entries.size
    @slip.entries.size == start + changes.size
      and why.reason is not none
      and state.saved_slip(db, @number) == @slip
      and every index, made in changes {
        @slip.entries[start + index] == Entry {
          change: made.change,
          by: @party,
          written_on: @today,
          reason: why.reason,
          set_start: start,
          is_moved: made.is_moved,
        }
      }
  } else {
    identical(db.slips, old db.slips)
  }

  claim db.slips.differs_only_at(old db.slips, @number)
  claim keeps_notes(old db.notes, db.notes)

  // It reads for every earlier day just as it did, and for every other with all of the set.
  claim every day: Date {
    if day < @today {
      @slip.as_of(day) == (old @slip).as_of(day)
    } else if not @slip.entries.is_empty() {
      @slip.as_of(day) == @slip
    }
  }

  check_reason(why, is_needed: true)
  start = @slip.entries.size
  var written = copy @slip
  for made in changes {
    save_note(edit db, @number, written.entries.size, why.note)
    written.entries.push(Entry {
      change: made.change,
      by: @party,
      written_on: @today,
      reason: why.reason,
      set_start: start,
      is_moved: made.is_moved,
    })
  }

  db.slips.put(@number, Private(journal, copy written))
  @slip = written
}

// Returns this person's seat, which is the next free one if they're new to the manuscript.
pub fn Pen.seat(edit self, edit db: State, id: Str) -> Seat {
  require parties.is_insider(@party)  // Nobody else's Pen has the list.

  if @reviewer_ids.find(id) is some(index) { return index + 1 }
  @reviewer_ids.push(id)
  db.reviewers.put(@number, Private(journal, copy @reviewer_ids))
  @reviewer_ids.size
}

// Opens a slip for a paper that came on this day, or else today, and returns its number.
pub fn open_slip(
  edit db: State,
  tx: Tx,
  zone: ServerZone,
  details: Details,
  on: Date?,
  by: Party,
  why: Why,
) -> Text {
  // It takes no other slip's place, and wasn't in the register on any earlier day.
  claim if succeeds {
    (old db.slips).row(result) is none
      and db.slips.differs_only_at(old db.slips, result)
      and state.saved_slip(db, result) is some(opened)
      and opened.entries.size == 1
      and opened.entries[0].written_on == calendar.today(tx.now, zone)
      and every day: Date {
        if day < calendar.today(tx.now, zone) { opened.as_of(day) is none }
      }
  }

  today = calendar.today(tx.now, zone)
  choices.check_day(on else today, today)
  change = Change.recorded(Handover { step: :submitted, on: on else today }, 0)
  check_reason(why, is_needed: not slip.is_timely(change, today))
  if by is :author(id) { check_may_submit(db, id, today) }

  db.numbers_issued += 1
  number: Text = "MS-{db.numbers_issued.zero_pad(4)}"
  entry = Entry { change, by, written_on: today, reason: why.reason }
  db.slips.insert(number, Private(journal, Slip { first_details: details, entries: [entry] }))
  save_note(edit db, number, 0, why.note)
  number
}

// A sample comes with its past. `notes` has one for each entry, which may be blank.
pub fn add_sample(edit db: State, number: Str, sample: Slip, notes: [Text], reviewer_ids: [Text]) {
  require sample.is_sample
  claim keeps_notes(old db.notes, db.notes)
  claim (old db.slips).row(number) is none and db.slips.differs_only_at(old db.slips, number)
  claim state.saved_slip(db, number)?.is_sample == true

  db.slips.insert(number, Private(journal, copy sample))
  db.reviewers.put(number, Private<List<Text>>(journal, reviewer_ids))
  spec with_slip = db.slips
  for position, note in notes {
    invariant keeps_notes(old db.notes, db.notes) and identical(db.slips, with_slip)

    save_note(edit db, number, position, note)
  }
}

pub spec fn keeps_notes(earlier: Notes, later: Notes) -> Bool {
  every key: (Text, Int) {
    earlier.row(key) is none or identical(later.row(key), earlier.row(key))
  }
}

fn save_note(edit db: State, number: Str, position: Size, note: Str) {
  if not note.is_blank() {
    db.notes.insert((number, position), Private(journal, Text(note.trim())))
  }
}

// ## Refusals

fn check_may_submit(db: State, id: Str, today: Date) {
  if db.slips.count_by(it => it.submission, (Text(id), today)) >= state.max_papers_a_day {
    fail calls.invalid(
      "You've submitted five papers today, which is the limit. Try tomorrow, or write to the office."
    )
  }
}

fn check_reason(why: Why, is_needed: Bool) {
  if why.reason is none and is_needed { fail calls.invalid("Choose a reason.", field: "reason") }

  if why.reason == :other and why.note.is_blank() {
    fail calls.invalid("Say what the reason is.", field: "note")
  }
}

// Says why a change would make no sense. `attempted` is the handover that it would have written.
pub fn Pen.refusal(self, misfit: Misfit, attempted: Handover?) -> CallError {
  // The line that doesn't fit may be one that a reviewer can't see.
  if parties.own_seat(@party) is not none {
    return calls.invalid("That doesn't fit the days on which you had the manuscript.")
  }

  if misfit.handover != attempted {
    advice = if @party is :office(_) {
      "Use “Make several changes” to put both right at once."
    } else {
      "Correct or strike out that line first."
    }

    return calls.invalid("{refusals.quoted(misfit.handover)} would then make no sense. {advice}")
  }

  refusals.why_not(misfit, @slip.route().submitted_on)
}
