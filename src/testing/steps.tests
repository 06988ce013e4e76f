// What people do in a scene, by calling the server. One that ends in -ing only makes the call, to
// be given to `send` or `refusal`.
import calls { ExportCall, Seen }
import time { Date }
import server/scenarios { TestClient }
import ../corrections { Correction }
import ../draft { Touch }
import ../draft_sheet { DraftSheet }
import ../edition { Edition }
import ../handovers { NewHandover }
import ../manuscripts { Heading }
import ../register
import ../sets
import ../sheet { Sheet }
import ../summary { Summary }
import ../writing { Why }
import ./casts { id, margo }
import ./starts { tides }

pub const late = Why { reason: :found_in_email }
pub const wrong_person = Why { reason: :wrong_person }

// ## Reading

pub fn row(person: TestClient, number: Str = tides) -> Summary {
  person.send(Server.register.list(none)).rows.first_where(it => it.number == number)
    else panic("they can't see it")
}

pub fn sheet_of(person: TestClient, number: Str = tides) -> Sheet {
  person.send(Server.register.slip(number, none, false)).sheet else panic("it has a slip today")
}

pub fn seen_by(person: TestClient, number: Str = tides) -> Seen<Edition> {
  Seen.of(row(person, number).edition)
}

// Office, editor, reviewers and author.
pub fn days_of(person: TestClient, number: Str = tides) -> List<Int> {
  charged = row(person, number).charged else panic("they aren't a reviewer")
  [charged.office, charged.editor, charged.reviewers, charged.author]
}

pub fn preview(person: TestClient, touches: [Touch], number: Str = tides) -> DraftSheet {
  person.send(Server.sets.preview(number, touches))
}

// ## Writing

// The words that a call is refused with, or "" if it isn't.
pub fn refusal(person: TestClient, call: ExportCall<()>) -> Text {
  person.send(call) catch error { return error.message }
  ""
}

pub fn recording(
  person: TestClient,
  new: NewHandover,
  why: Why = Why {},
  number: Str = tides,
) -> ExportCall<()> {
  Server.handovers.record(seen_by(person, number), new, why)
}

pub fn record(person: TestClient, new: NewHandover, why: Why = Why {}, number: Str = tides) {
  person.send(recording(person, new, why, number))
}

pub fn assign(number: Str, editor: Str) {
  record(margo(), NewHandover { kind: :assigned, editor_id: id(editor) }, number: number)
}

pub fn send_for_review(editor: TestClient, number: Str, names: [Str]) {
  sending = NewHandover { kind: :sent_for_review, reviewer_ids: names.map(name => id(name)) }
  record(editor, sending, number: number)
}

pub fn correcting(
  person: TestClient,
  entry_number: Int,
  on: Date,
  editor_id: Text? = none,
  why: Why = Why { reason: :wrong_day },
  number: Str = tides,
) -> ExportCall<()> {
  correction = Correction { on, editor_id }
  Server.corrections.correct(seen_by(person, number), entry_number, correction, why)
}

pub fn striking(person: TestClient, entry_number: Int, number: Str = tides) -> ExportCall<()> {
  Server.corrections.strike(seen_by(person, number), entry_number, Why { reason: :never_happened })
}

// It changes the authors, and leaves the title as it is.
pub fn listing(person: TestClient, author_ids: List<Text>, number: Str = tides) -> ExportCall<()> {
  heading = Heading { title: row(person, number).title, author_ids }
  Server.manuscripts.amend(seen_by(person, number), heading, wrong_person)
}

pub fn saving(
  person: TestClient,
  touches: [Touch],
  why: Why = late,
  number: Str = tides,
) -> ExportCall<()> {
  Server.sets.save(seen_by(person, number), touches, why)
}
