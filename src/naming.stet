// What people and handovers are called, for one reader. Every name comes from their Dossier, so
// nothing here can give away one that they may not learn.
import ../share/custody { Decision }
import ../share/words
import ./access { Dossier }
import ./handover { Seat, Step }
import ./parties
import ./slip { Details, Entry }
import ./state { Names }

pub fn person(names: Names, id: Str) -> Text { names.get(id) else "Someone unknown" }

pub fn reviewer(names: Names, opened: Dossier, seat: Seat) -> Text {
  if opened.reviewer_ids.get(seat - 1) is some(id) { return person(names, id) }
  if parties.own_seat(opened.party) == seat { "You" } else { "Reviewer {seat}" }
}

pub fn authors(names: Names, details: Details) -> Text {
  var all = details.author_ids.map(id => person(names, id))
  if details.co_authors.is_blank() { return words.list(all) }
  all.push(details.co_authors.trim())
  all.join(", ")
}

pub fn writer(names: Names, opened: Dossier, entry: Entry) -> Text {
  if entry.by == parties.unnamed_office { return "The office" }
  match entry.by {
    :office(id) | :editor(id) | :author(id) => person(names, id)
    :reviewer(seat) => reviewer(names, opened, seat)
  }
}

// Whom or what a step is about, or "".
pub fn detail(names: Names, opened: Dossier, step: Step) -> Text {
  if step.seat() is some(seat) { return reviewer(names, opened, seat) }
  if step is :assigned(id) { return person(names, id) }
  decision(opened, step)?.label else ""
}

// An author learns a decision from its letter, and not before.
pub fn decision(opened: Dossier, step: Step) -> Decision? {
  match step {
    :letter_sent(told) => told
    :decided(made) if parties.is_insider(opened.party) => made
    else => none
  }
}
