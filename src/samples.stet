// Loading the sample papers, and clearing them away.
import calls
import time { Date }
import server/backend { ServerZone, Staff, Tx }
import ./access
import ./calendar
import ./handover { Handover, Step }
import ./sample_papers { Character, Event, Paper, papers }
import ./slip { Change, Details, Entry, Party, Slip }
import ./state { State }
import ./writing { Why }

fn number_of(index: Int) -> Text { "SAMPLE-{(index + 1).zero_pad(2)}" }

export mutation load(_: Staff, edit db: State, edit tx: Tx, zone: ServerZone) {
  if db.slips.has(number_of(0)) {
    fail calls.invalid("The samples are already in the register.")
  }

  db.sample_loads += 1
  for character in Character.all { db.names.put(character.id(), character.full_name) }
  today = calendar.today(tx.now, zone)
  for index, paper in papers {
    invariant writing.keeps_notes(old db.notes, db.notes)
    invariant every number: Text {
      identical(db.slips.row(number), (old db.slips).row(number))
        or state.saved_slip(db, number)?.is_sample == true
    }

    add(edit db, number_of(index), paper, after(today, -paper.days_ago))
  }
}

// This also removes whatever has been written on them since.
export mutation clear(_: Staff, edit db: State) {
  for character in Character.all { db.names.remove(character.id()) }
  for index in 0..papers.size {
    // It adds no slip, so nobody goes over their five papers.
    invariant every other: Text {
      db.slips.row(other) is none or identical(db.slips.row(other), (old db.slips).row(other))
    }

    number = number_of(index)
    if not access.is_sample(db, number) { continue }
    db.slips.remove(number)
    db.reviewers.remove(number)
    for key in db.notes.all().under(number).keys() { db.notes.remove(key) }
  }
}

fn add(edit db: State, number: Str, paper: Paper, start: Date) {
  details = Details {
    title: paper.title,
    author_ids: [paper.author.id()],
    co_authors: paper.co_authors,
  }

  submission = Entry {
    change: :recorded(Handover { step: :submitted, on: start }, 0),
    by: :author(paper.author.id()),
    written_on: start,
  }

  var sample = Slip { first_details: details, entries: [submission], is_sample: true }
  var notes: List<Text> = [""]
  for event in paper.events {
    (written, change, why) = entry_for(sample, event, start) catch _ {
      panic("the samples make sense")
    }

    by = if event is :on(_, step) { usual_writer(sample, step) } else { the_office() }
    sample.entries.push(Entry { change, by, written_on: after(start, written), reason: why.reason })
    notes.push(why.note)
  }

  writing.add_sample(edit db, number, sample, notes, paper.reviewers.map(reviewer => reviewer.id()))
}

// Returns the day on which an event is written down, what's written, and why.
fn entry_for(sample: Slip, event: Event, start: Date) -> (Int, Change, Why) {
  match event {
    :on(day, step) => (day, sample.recording(Handover { step, on: after(start, day) }), Why {})
    :late(written, day, step, reason, note) => {
      (written, sample.recording(Handover { step, on: after(start, day) }), Why { reason, note })
    }
    :moved(written, entry, day, note) => {
      step = sample.entries[entry - 1].change.handover()?.step else panic("that's a handover")
      change = sample.correcting(entry - 1, Handover { step, on: after(start, day) })
      (written, change, Why { reason: :wrong_day, note })
    }
    :struck(written, entry, note) => {
      (written, sample.striking(entry - 1), Why { reason: :never_happened, note })
    }
  }
}

fn usual_writer(sample: Slip, step: Step) -> Party {
  match step {
    :reported(seat) | :declined(seat) => :reviewer(seat)
    :resubmitted | :withdrawn => :author(sample.first_details.author_ids[0])
    :submitted | :sent_back | :assigned(_) | :letter_sent(_) => the_office()
    else => :editor(sample.route().editor_id else "")
  }
}

fn the_office() -> Party { :office(Character.clerk.id()) }

fn after(day: Date, days: Int) -> Date { day.plus_days(days) else panic("that's near today") }
