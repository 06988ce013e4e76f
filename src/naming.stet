// What people and handovers are called, for one reader. Every name comes from their Dossier, so
// nothing here can give away one that they may not learn.
import ../share/words
import ./access { Dossier }
import ./handover { Seat }
import ./parties
import ./slip { Details }
import ./state { Names }

pub fn person(names: Names, id: Str) -> Text { names.get(id) else "Someone unknown" }

pub fn reviewer(names: Names, opened: Dossier, seat: Seat) -> Text {
  if opened.reviewer_ids.get(seat - 1) is some(id) { return person(names, id) }
  if parties.own_seat(opened.party) == seat { "You" } else { "Reviewer {seat}" }
}

pub fn authors(names: Names, details: Details) -> Text {
  var all = details.author_ids.map(id => person(names, id))
  if details.co_authors.is_blank() { return words.list(all) }
  all.push(details.co_authors.trim())
  all.join(", ")
}
