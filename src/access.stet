// The only way to look inside a saved slip, its list of reviewers or its notes. Queries get a
// Dossier from here, which has no name that its reader may not learn, and for a reviewer has
// nothing but their own assignment.
part access_proofs

import calls
import time { Date }
import server/backend { User }
import server/private_rows
import ../share/roles { Role }
import ./assignment { Assignment, only_seat }
import ./handover { Seat }
import ./parties { is_insider }
import ./route { OpenReview }
import ./slip { Entry, Line, Party, Slip }
import ./state { journal, Notes, State }
import ./workload { ReviewOut, Workload }

// ## The whole slip
// A write has to fit all of it, whoever makes it. So a Pen may have one of these, but no query may
// (main.stet).

pub type Original {
  pub readonly number: Text,
  sample_load: Int,
  pub readonly slip: Slip,
  pub readonly party: Party,
  pub readonly reviewer_ids: List<Text>,
  is_copy: Bool = false,
}
  claim is_insider(@party) or @reviewer_ids.is_empty()

// Returns none if there's no such manuscript, or the user has no part in it.
pub fn find_original(db: State, user: User, number: Str) -> Original? {
  // Whatever their role, someone who has ever been listed as an author gets no reviewer's name.
  claim if result is some(found) and found.slip.has_listed_as_author(user.id) {
    found.party == :author(user.id) and found.reviewer_ids.is_empty()
  }

  claim if result is some(found) and user.role < Role.editor.rank { found.reviewer_ids.is_empty() }

  reader = private_rows.read_as(journal)
  stored = try db.slips.get(number)
  saved = try stored.read(reader)
  sealed = db.reviewers.get(number)
  reviewer_ids: List<Text> = sealed?.read(reader) else []
  party = try parties.party_of(saved, reviewer_ids, user.id, user.role)
  Original {
    number,
    sample_load: if saved.is_sample { db.sample_loads } else { 0 },
    slip: saved,
    party,
    reviewer_ids: if is_insider(party) { reviewer_ids } else { [] },
  }
}

pub fn is_sample(db: State, number: Str) -> Bool {
  claim result == (state.saved_slip(db, number)?.is_sample == true)

  stored = db.slips.get(number) else return false
  stored.read(private_rows.read_as(journal))?.is_sample == true
}

// A stranger gets the same answer whether or not the manuscript exists.
pub fn original(db: State, user: User, number: Str) -> Original {
  find_original(db, user, number)
    else fail calls.not_found("You have no manuscript with that number.")
}

// As it read at the end of a day, or none if it had nothing for this reader yet. They keep the part
// that they have today.
fn Original.as_of(take self, past_day: Date?) -> Original? {
  claim if result is some(earlier) { earlier.party == @party }

  day = past_day else return self
  then = try @slip.as_of(day)
  if parties.visible_entries(@party, then).is_empty() { return none }
  seats_then = then.entries.filter_map(entry => entry.change.handover()?.step.seat()).max() else 0
  reviewer_ids = @reviewer_ids[..min(seats_then, @reviewer_ids.size)]
  Original { ..self, slip: then, reviewer_ids, is_copy: true }
}

// What an insider may pass on to the authors. For anyone else it's what they already have.
fn Original.authors_copy(take self) -> Original {
  claim result.reviewer_ids.is_empty() and not is_insider(result.party)
  claim if not is_insider(@party) { result.party == @party }

  if not is_insider(@party) { return self }
  Original { ..self, party: parties.unnamed_author, reviewer_ids: [], is_copy: true }
}

// Someone from the office may be a reviewer themselves. So authors aren't told which of them wrote
// a line about a review, or any of a set that has one.
fn Original.unsigned(take self) -> Original {
  claim result.party == @party and result.slip.entries.size == @slip.entries.size
  claim every position, entry in @slip.entries {
    identical(Entry { ..result.slip.entries[position], by: entry.by }, entry)
  }

  if @party is not :author(_) { return self }
  entries = List.filled_by(@slip.entries.size, position => unsigned_entry(@slip.entries, position))
  Original { ..self, slip: Slip { ..@slip, entries } }
}

fn unsigned_entry(entries: [Entry], position: Size) -> Entry {
  entry = entries[position]
  is_hidden = entry.by is :office(_) and slip.comes_with_a_review(entries, position)
  if is_hidden { Entry { ..entry, by: parties.unnamed_office } } else { entry }
}

// The note that was typed with an entry. It may name a reviewer, so only insiders and its writer
// can read it.
pub fn note(notes: Notes, opened: Original, position: Size) -> Text? {
  claim if result is not none {
    is_insider(opened.party) or opened.slip.entries.get(position)?.by == opened.party
  }

  entry = try opened.slip.entries.get(position)
  if not is_insider(opened.party) and entry.by != opened.party { return none }
  stored = try notes.get((opened.number, position))
  stored.read(private_rows.read_as(journal))
}

// ## What one reader may know

pub type Contents = whole(Slip) | own(Assignment)

// One manuscript, opened for one person. Only this module can make one.
pub type Dossier {
  pub readonly number: Text,
  pub readonly sample_load: Int,  // which loading of the samples it came with, or else 0
  pub readonly party: Party,
  pub readonly contents: Contents,
  pub readonly reviewer_ids: List<Text>,
  pub readonly notes: List<Text?>,  // one for each of its entries
  pub readonly is_copy: Bool,       // of an earlier day, or for the author
}
  claim is_insider(@party) or @reviewer_ids.is_empty()
  claim (@party is :reviewer(_)) == (@contents is :own(_))

pub fn Dossier.new(take opened: Original, all_notes: Notes) -> Dossier {
  notes = parties.visible_entries(opened.party, opened.slip)
    .map(position => note(all_notes, opened, position))
  Original { number, sample_load, slip: saved, party, reviewer_ids, is_copy } = take opened
  Dossier {
    number,
    sample_load,
    party: if party is :reviewer(_) { :reviewer(only_seat) } else { party },
    contents: if party is :reviewer(seat) { :own(Assignment(saved, seat)) } else { :whole(saved) },
    reviewer_ids,
    notes,
    is_copy,
  }
}

// Returns none if the slip had nothing for them on that day.
pub fn dossier(
  db: State,
  user: User,
  number: Str,
  past_day: Date?,
  is_authors_copy: Bool,
) -> Dossier? {
  dossier_from(original(db, user, number), db.notes, past_day, is_authors_copy)
}

pub fn all_dossiers(db: State, user: User, past_day: Date?) -> List<Dossier> {
  claim every number in db.slips.all().keys() { listed(db, user, number, past_day) returns _ }

  db.slips.all().keys().map(number => listed(db, user, number, past_day)).filter_map(it => it)
}

fn listed(db: State, user: User, number: Str, past_day: Date?) -> Dossier? {
  dossier_from(try find_original(db, user, number), db.notes, past_day, is_authors_copy: false)
}

fn dossier_from(
  take found: Original,
  notes: Notes,
  past_day: Date?,
  is_authors_copy: Bool,
) -> Dossier? {
  shown = if is_authors_copy { found.authors_copy() } else { found }
  Dossier(try shown.unsigned().as_of(past_day), notes)
}

// A report names reviewers, so it leaves out the reader's own papers.
pub fn dossiers_for_reports(db: State, user: User) -> List<Dossier> {
  if user.role < Role.managing_editor.rank {
    fail calls.forbidden("Only the office can read that.")
  }

  all_dossiers(db, user, none).filter(opened => is_insider(opened.party))
}

pub fn Dossier.slip(self) -> read Slip {
  :whole(saved) = @contents else panic("a reviewer has no slip")
  saved
}

// So that a draft can name the reviewers whom it adds.
pub fn Dossier.with_reviewers(self, reviewer_ids: [Text]) -> Dossier {
  require is_insider(@party)

  Dossier { ..self, reviewer_ids }
}

// The entries that the reader may see, in the order that they were written.
pub fn Dossier.entries(self) -> [Entry] {
  match @contents {
    :whole(saved) => saved.entries
    :own(own) => own.entries
  }
}

pub fn Dossier.lines(self) -> List<Line> {
  match @contents {
    :whole(saved) => saved.lines()
    :own(own) => own.lines
  }
}

// ## Lists of people

// This guards every list of people, every search for one, and their figures. From any of those, a
// member could narrow down who is reviewing them.
pub fn check_may_ask_about_people(user: User) {
  if user.role < Role.editor.rank { fail calls.forbidden("Only editors can look people up.") }
}

// Whether they are, or ever were, listed as an author of a real manuscript.
pub fn has_been_author(db: State, user: User) -> Bool {
  claim every number: Text {
    if state.saved_slip(db, number) is some(saved) and state.is_by_author(saved, user.id) { result }
  }

  db.slips.count_by(it => it.author, user.id) > 0
}

// The authors and reviewers of the manuscripts on which the user sees everything.
pub fn people_on_overseen_slips(db: State, user: User) -> Set<Text> {
  overseen = all_dossiers(db, user, none).filter(opened => is_insider(opened.party))
  Set.of(overseen.flat_map(opened => opened.slip().details().author_ids + opened.reviewer_ids))
}

// ## How busy people are
// These count papers that the user can't open, so nothing but the totals leaves this module.

pub fn workloads(
  db: State,
  user: User,
  today: Date,
  is_for_sample: Bool,
  ids: [Text],
) -> List<Workload> {
  claim fails == (user.role < Role.editor.rank)
  claim if succeeds {
    result.size == ids.size and every index, id in ids {
      workload.is_tally_of(result[index], id, all_to_count(db, user, is_for_sample), today)
    }
  }

  check_may_ask_about_people(user)
  workload.tally(ids, all_to_count(db, user, is_for_sample), today)
}

fn all_to_count(db: State, user: User, is_for_sample: Bool) -> List<ReviewOut> {
  claim every number in db.slips.all().keys() {
    reviews_to_count(db, user, number, is_for_sample) returns _
  }

  claim every review: ReviewOut {
    result.has(review) == any number in db.slips.all().keys() {
      reviews_to_count(db, user, number, is_for_sample).has(review)
    }
  }

  db.slips.all()
    .keys()
    .map(number => reviews_to_count(db, user, number, is_for_sample))
    .flat_map(it => it)
}

// An author or a reviewer knows when their paper went out, and could see whose figure rose then. So
// none of its reviews counts for an author, and for a reviewer only their own does.
fn reviews_to_count(db: State, user: User, number: Str, is_for_sample: Bool) -> List<ReviewOut> {
  // A review that has ended, or whose sending was struck out, is never counted.
  claim every counted in result {
    state.saved_slip(db, number) is some(saved)
      and saved.is_sample == is_for_sample
      and any index, id in state.saved_reviewer_ids(db, number) {
        id == counted.reviewer_id
          and slip.has_out(saved, OpenReview { seat: index + 1, sent_on: counted.sent_on })
      }
  }

  // Every other one is, for a reader who neither wrote the paper nor reviews it.
  claim if state.saved_slip(db, number) is some(saved)
      and saved.is_sample == is_for_sample
      and not saved.has_listed_as_author(user.id)
      and not state.saved_reviewer_ids(db, number).has(user.id) {
    every review: OpenReview {
      if slip.has_out(saved, review) {
        result.any(
          it => it.sent_on == review.sent_on
            and state.saved_reviewer_ids(db, number).get(review.seat - 1) == it.reviewer_id
        )
      }
    }
  }

  reader = private_rows.read_as(journal)
  stored = db.slips.get(number) else return []
  saved = stored.read(reader) else return []
  if saved.is_sample != is_for_sample or saved.has_listed_as_author(user.id) { return [] }

  sealed = db.reviewers.get(number)
  reviewer_ids: List<Text> = sealed?.read(reader) else []
  if parties.party_of(saved, reviewer_ids, user.id, user.role) is some(:reviewer(seat)) {
    own = Assignment(saved, seat).open_reviews
    return own.map(review => ReviewOut { reviewer_id: user.id, sent_on: review.sent_on })
  }

  saved.route().open_reviews.map(review => {
    ReviewOut { reviewer_id: reviewer_ids[review.seat - 1], sent_on: review.sent_on }
  })
}
