// A small journal for scenes to start from.
import calls { ExportCall, Seen }
import time { Date }
import server/scenarios { TestClient, wait }
import ./account { signed_in }
import ./edition { Edition }
import ./handovers { NewHandover }
import ./manuscripts
import ./people { invited }
import ./register
import ./sheet { Sheet }
import ./summary { Summary }
import ./writing { Why }

pub const tides: Str = "MS-0001"

// Ann writes, Ed edits, and Rae and Sol review.
pub data Journal {
  office: TestClient,
  ann: TestClient,
  ed: TestClient,
  rae: TestClient,
  sol: TestClient,
  ann_id: Text,
  ed_id: Text,
  rae_id: Text,
  sol_id: Text,
}

// Ann submits "Tides" on 1 March.
pub fn submitted() -> Journal {
  ((ann, ann_id), (ed, ed_id)) = (invited("Ann"), invited("Ed", :editor))
  ((rae, rae_id), (sol, sol_id)) = (invited("Rae"), invited("Sol"))
  _ = ann.send(Server.manuscripts.submit("Tides", ""))
  Journal { office: signed_in("admin"), ann, ed, rae, sol, ann_id, ed_id, rae_id, sol_id }
}

// It goes to Ed on 3 March, and to Rae and Sol on 6 March, which is today.
pub fn in_review() -> Journal {
  cast = submitted()
  wait_days(2)
  record(cast.office, NewHandover { kind: :assigned, editor_id: cast.ed_id })
  wait_days(3)
  record(cast.ed, NewHandover { kind: :sent_for_review, reviewer_ids: [cast.rae_id, cast.sol_id] })
  cast
}

pub fn wait_days(count: Int) { wait(24h * count) }

pub fn march(day: Int) -> Date { Date.of(2027, 3, day) else panic("March has that day") }

pub fn row(person: TestClient, number: Str = tides) -> Summary {
  person.send(Server.register.list(none)).rows.first_where(it => it.number == number)
    else panic("they can't see it")
}

pub fn sheet_of(person: TestClient, number: Str = tides) -> Sheet {
  person.send(Server.register.slip(number, none, false)).sheet else panic("it has a slip today")
}

pub fn seen_by(person: TestClient, number: Str = tides) -> Seen<Edition> {
  Seen.of(row(person, number).edition)
}

pub fn recording(
  person: TestClient,
  new: NewHandover,
  why: Why = Why {},
  number: Str = tides,
) -> ExportCall<()> {
  Server.handovers.record(seen_by(person, number), new, why)
}

pub fn record(person: TestClient, new: NewHandover, why: Why = Why {}, number: Str = tides) {
  person.send(recording(person, new, why, number))
}

// The words that a call is refused with, or "" if it isn't.
pub fn refusal(person: TestClient, call: ExportCall<()>) -> Text {
  person.send(call) catch error { return error.message }
  ""
}
