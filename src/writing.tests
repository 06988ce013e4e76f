// People write on one slip at random, whether or not they may, and whether or not it makes sense.
import calls { ExportCall }
import server/scenarios { TestClient }
import ../share/custody { Decision }
import ../share/kinds { Kind }
import ./corrections { Correction }
import ./handovers { NewHandover }
import ./main { play }
import ./testing/casts { Journal }
import ./testing/days { march }
import ./testing/starts { half_reviewed }
import ./testing/steps { record, seen_by, sheet_of }

type Who = office | ann | ed | rae | sol
type DayOfMarch = Int where 1 <= it <= 22
type Small = Int where -1 <= it <= 9

type Attempt =
  | record(kind: Kind, day: DayOfMarch?, seat: Small, decision: Decision)
  | correct(entry_number: Small, day: DayOfMarch, decision: Decision?)
  | strike(entry_number: Small)

fn client(cast: Journal, who: Who) -> TestClient {
  match who {
    :office => cast.office
    :ann => cast.ann
    :ed => cast.ed
    :rae => cast.rae
    :sol => cast.sol
  }
}

fn call_for(cast: Journal, person: TestClient, attempt: Attempt) -> ExportCall<()> {
  (seen, why) = (seen_by(person), Why { reason: :other, note: "Rae and Sol" })
  match attempt {
    :record(kind, day, seat, decision) => {
      reviewer_ids: List<Text> = if seat > 4 { [cast.rae_id] } else { [cast.sol_id, cast.rae_id] }
      new = NewHandover {
        kind,
        on: day.map(it => march(it)),
        editor_id: cast.ed_id,
        reviewer_ids,
        seat,
        decision,
      }

      Server.handovers.record(seen, new, why)
    }
    :correct(entry_number, day, decision) => {
      Server.corrections.correct(seen, entry_number, Correction { on: march(day), decision }, why)
    }
    :strike(entry_number) => Server.corrections.strike(seen, entry_number, why)
  }
}

test "every write is saved or plainly refused, and the slip's figures always agree" (
  attempts: [(Who, Attempt); 40],
) with scenarios {
  set_time_limit(5m)
  play(() => {
    cast = half_reviewed()
    for (who, attempt) in attempts {
      // Ed has no part in it once his assignment is struck out.
      if who is :ed and sheet_of(cast.office).summary.editor.is_empty() { continue }
      (person, before) = (client(cast, who), sheet_of(cast.office))
      status = person.post_call(call_for(cast, person, attempt)).status()
      after = sheet_of(cast.office)
      expect status is 200 | 204 | 400 | 403
      expect (status >= 400) == (after == before)
      expect after.summary.charged?.total() == after.summary.age
      expect after.lines.sum(line => line.days else 0) == after.summary.age
    }

    for entry in sheet_of(cast.ann).history {
      expect entry.note is none or entry.capacity is :author
      expect entry.by is not "Rae" | "Sol"
    }
  })
}
