// Annika's slip of ten lines, which the scenes of drafts and sets start from.
import calls { ExportCall, Seen }
import time { Date, days_between }
import server/scenarios { TestClient }
import ../share/custody { Decision }
import ./account { signed_in }
import ./corrections { Correction }
import ./draft { Touch }
import ./draft_sheet { DraftSheet }
import ./handovers { NewHandover }
import ./journal { march, record, row, tides, wait_days }
import ./main { play_with }
import ./manuscripts
import ./people { id_of, invited }
import ./sets
import ./writing { Why }

pub fn april(day: Int) -> Date { Date.of(2027, 4, day) else panic("April has that day") }

pub fn may(day: Int) -> Date { Date.of(2027, 5, day) else panic("May has that day") }

pub fn june(day: Int) -> Date { Date.of(2027, 6, day) else panic("June has that day") }

// A session lasts only a month, so people sign in as they're needed.
pub fn margo() -> TestClient { signed_in("admin") }

pub fn id(name: Str) -> Text { id_of(margo(), name) }

// Runs a scene on 1 June. Boris's paper is MS-0002.
pub fn on_the_first_of_june(scene: fn()) {
  play_with(["ADMIN_NAME=Margo"], () => {
    for name in ["Annika", "Boris", "Raquel", "Solomon", "Timur"] { _ = invited(name) }
    for name in ["Edwin", "Florence"] { _ = invited(name, :editor) }
    _ = signed_in("annika").send(Server.manuscripts.submit("Tides", ""))
    boris = signed_in("boris").send(Server.manuscripts.submit("Dunes", ""))

    to_edwin = NewHandover { kind: :assigned, editor_id: id("edwin") }
    reviewer_ids: List<Text> = [id("raquel"), id("solomon")]
    var today = march(1)
    for (day, writer, number, new) in [
      (march(5), "admin", tides, to_edwin),
      (march(5), "admin", boris[..], to_edwin),
      (march(10), "edwin", tides, NewHandover { kind: :sent_for_review, reviewer_ids }),
      (march(20), "admin", boris[..], NewHandover { ..to_edwin, editor_id: id("florence") }),
      (march(30), "raquel", tides, NewHandover { kind: :reported }),
      (april(9), "solomon", tides, NewHandover { kind: :reported }),
      (april(12), "edwin", tides, NewHandover { kind: :decided, decision: :minor_revision }),
      (april(14), "admin", tides, NewHandover { kind: :letter_sent, decision: :minor_revision }),
      (may(20), "annika", tides, NewHandover { kind: :resubmitted }),
      (may(24), "admin", tides, to_edwin),
    ] {
      wait_days(days_between(today, day))
      today = day
      record(signed_in(writer), new, number: number)
    }

    wait_days(days_between(today, june(1)))
    scene()
  })
}

// Office, editor, reviewers and author.
pub fn days_of(person: TestClient, number: Str = tides) -> List<Int> {
  charged = row(person, number).charged else panic("they aren't a reviewer")
  [charged.office, charged.editor, charged.reviewers, charged.author]
}

pub fn deciding(number: Int, on: Date, decision: Decision) -> Touch {
  Touch { line: :entry(number), act: :correct(Correction { on, decision }) }
}

pub fn preview(person: TestClient, touches: [Touch], number: Str = tides) -> DraftSheet {
  person.send(Server.sets.preview(number, touches))
}

pub fn saving(
  person: TestClient,
  touches: [Touch],
  why: Why = Why { reason: :found_in_email },
  number: Str = tides,
) -> ExportCall<()> {
  Server.sets.save(Seen.of(row(person, number).edition), touches, why)
}
