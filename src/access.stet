// The only way to look inside a saved slip, its list of reviewers or its notes. Queries and
// mutations get a Dossier from here, which has no name that its reader may not learn.
import calls
import time { Date }
import server/backend { User }
import server/private_rows
import ../share/roles { Role }
import ./parties { is_insider }
import ./slip { Party, Slip }
import ./state { journal, Notes, State }

// One manuscript, opened for one person. Only this module can make one.
pub type Dossier {
  pub readonly number: Text,
  pub readonly slip: Slip,
  pub readonly party: Party,
  pub readonly reviewer_ids: List<Text>,
  pub readonly is_copy: Bool = false,  // of an earlier day, or for the author
}
  claim is_insider(@party) or @reviewer_ids.is_empty()

// Returns none if there's no such manuscript, or the user has no part in it.
pub fn open(db: State, user: User, number: Str) -> Dossier? {
  // Whatever their role, someone who has ever been listed as an author gets no reviewer's name.
  claim if result is some(found) and found.slip.has_listed_as_author(user.id) {
    found.party == :author(user.id) and found.reviewer_ids.is_empty()
  }

  claim if result is some(found) and user.role < Role.editor.rank { found.reviewer_ids.is_empty() }

  reader = private_rows.read_as(journal)
  stored = try db.slips.get(number)
  saved = try stored.read(reader)
  sealed = db.reviewers.get(number)
  reviewer_ids: List<Text> = sealed?.read(reader) else []
  party = try parties.party_of(saved, reviewer_ids, user.id, user.role)
  Dossier {
    number,
    slip: saved,
    party,
    reviewer_ids: if is_insider(party) { reviewer_ids } else { [] },
  }
}

// A stranger gets the same answer whether or not the manuscript exists.
pub fn dossier(db: State, user: User, number: Str) -> Dossier {
  open(db, user, number) else fail calls.not_found("You have no manuscript with that number.")
}

pub fn all_dossiers(db: State, user: User) -> List<Dossier> {
  db.slips.all().keys().filter_map(number => open(db, user, number))
}

// A report names reviewers, so it leaves out the reader's own papers.
pub fn dossiers_for_reports(db: State, user: User) -> List<Dossier> {
  if user.role < Role.managing_editor.rank {
    fail calls.forbidden("Only the office can read that.")
  }

  all_dossiers(db, user).filter(opened => is_insider(opened.party))
}

// The note that was typed with an entry. It may name a reviewer, so only insiders and its writer
// can read it.
pub fn note(notes: Notes, opened: Dossier, position: Size) -> Text? {
  claim if result is not none {
    is_insider(opened.party) or opened.slip.entries.get(position)?.by == opened.party
  }

  entry = try opened.slip.entries.get(position)
  if not is_insider(opened.party) and entry.by != opened.party { return none }
  stored = try notes.get((opened.number, position))
  stored.read(private_rows.read_as(journal))
}

pub fn Dossier.visible_entries(self) -> List<Size> { parties.visible_entries(@party, @slip) }

// As it read at the end of a day, or none if it had nothing for this reader yet. They keep the part
// that they have today.
pub fn Dossier.as_of(self, day: Date) -> Dossier? {
  claim if result is some(earlier) { earlier.party == @party }

  then = try @slip.as_of(day)
  seats_then = then.entries.filter_map(entry => entry.change.handover()?.step.seat()).max() else 0
  reviewer_ids = @reviewer_ids[..min(seats_then, @reviewer_ids.size)]
  earlier = Dossier { ..self, slip: then, reviewer_ids, is_copy: true }
  if earlier.visible_entries().is_empty() { none } else { earlier }
}

// What an insider may pass on to the authors. For anyone else it's what they already have.
pub fn Dossier.authors_copy(self) -> Dossier {
  claim result.reviewer_ids.is_empty() and not is_insider(result.party)
  claim if not is_insider(@party) { result.party == @party }

  if not is_insider(@party) { return self }
  Dossier { ..self, party: :author(""), reviewer_ids: [], is_copy: true }
}

// A member who could list the others would have a short list of who might be reviewing them.
pub fn check_may_name_people(user: User) {
  if user.role < Role.editor.rank { fail calls.forbidden("Only editors can look people up.") }
}
