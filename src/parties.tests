// Late entries and corrections on a slip whose editor has changed.
import server/scenarios
import ./handovers { NewHandover }
import ./main { play }
import ./people { invited }
import ./testing/casts { Journal }
import ./testing/days { march, wait_days }
import ./testing/starts { in_review }
import ./testing/steps { correcting, late, record, recording, refusal, row, sheet_of, striking }

with scenarios

const before_their_time: Str = "You weren't its editor then. Ask the office."
const is_its_editor: Str = "Its editor can't also be its reviewer."

// Flo took it over from Ed on 10 March, and it's now the 14th.
fn taken_over() -> (Journal, scenarios.TestClient, Text) {
  cast = in_review()
  (flo, flo_id) = invited("Flo", :editor)
  wait_days(4)
  record(cast.office, NewHandover { kind: :assigned, editor_id: flo_id })
  wait_days(4)
  (cast, flo, flo_id)
}

test "an editor can't enter a handover from before they took over, but the office can" {
  play(() => {
    (cast, flo, _) = taken_over()
    (_, tam_id) = invited("Tam")
    for new in [
      NewHandover { kind: :reported, seat: 1 },
      NewHandover { kind: :recalled, seat: 2 },
      NewHandover { kind: :sent_for_review, reviewer_ids: [tam_id] },
    ] {
      on_the_9th = NewHandover { ..new, on: march(9) }
      expect refusal(flo, recording(flo, on_the_9th, late)) == before_their_time
      record(cast.office, on_the_9th, late)
    }

    record(flo, NewHandover { kind: :decided, decision: :accept, on: march(10) }, late)
    expect sheet_of(flo).history.size == 9
  })
}

test "an editor can't move a line of their own into another editor's time" {
  play(() => {
    (cast, flo, _) = taken_over()
    record(flo, NewHandover { kind: :reported, seat: 1 })
    expect refusal(flo, correcting(flo, 6, march(9))) == before_their_time
    flo.send(correcting(flo, 6, march(10)))

    // Ed has it back, and with it the time that he had before.
    record(cast.office, NewHandover { kind: :assigned, editor_id: cast.ed_id })
    expect refusal(cast.ed, correcting(cast.ed, 4, march(11))) == before_their_time
    cast.ed.send(correcting(cast.ed, 4, march(9)))
    record(cast.ed, NewHandover { kind: :declined, seat: 2, on: march(9) }, late)
  })
}

test "a former editor can be its reviewer, but not from a day on which they were its editor" {
  play(() => {
    (cast, _, flo_id) = taken_over()
    office = cast.office
    to_ed = NewHandover { kind: :sent_for_review, reviewer_ids: [cast.ed_id], on: march(9) }
    expect refusal(office, recording(office, to_ed, late)) == is_its_editor
    expect refusal(office, recording(office, NewHandover { ..to_ed, reviewer_ids: [flo_id] }, late))
      == is_its_editor

    record(office, NewHandover { ..to_ed, on: march(12) }, late)
    expect row(cast.ed).capacity is :reviewer

    // Each of these would leave Ed as its editor when it was sent to him.
    back_to_ed = NewHandover { kind: :assigned, editor_id: cast.ed_id, on: march(11) }
    for attempt in [
      correcting(office, 6, march(9)),
      correcting(office, 5, march(13)),
      striking(office, 5),
      recording(office, back_to_ed, late),
    ] {
      expect refusal(office, attempt) == is_its_editor
    }
  })
}

test "a correction can't make a reviewer the editor who sent it to them" {
  play(() => {
    cast = in_review()
    cast.office.send(Server.people.set_role(cast.rae_id, :editor))
    to_rae = correcting(cast.office, 2, march(3), editor_id: cast.rae_id)
    expect refusal(cast.office, to_rae) == is_its_editor
  })
}
