import server/scenarios { TestClient }
import ../share/custody { Days }
import ./handovers { NewHandover }
import ./history { HistoryEntry }
import ./main { play }
import ./people { invited }
import ./testing/days { march, wait_days }
import ./testing/starts { half_reviewed, in_review }
import ./testing/steps {
  correcting, late, record, recording, refusal, row, seen_by, sheet_of, striking,
}

with scenarios

fn history(person: TestClient) -> List<HistoryEntry> { sheet_of(person).history }

test "a correction moves the days, and leaves the earlier entry readable" {
  play(() => {
    cast = half_reviewed()
    why = Why { reason: :wrong_day, note: "See my email of the 5th" }
    cast.office.send(correcting(cast.office, 2, march(5), why: why))
    expect row(cast.ann).charged == Days { office: 4, editor: 1, reviewers: 15 }

    entries = history(cast.office)
    expect entries[1].says == "Assigned to an editor: Ed, 3 Mar 2027"
      and entries[1].replaced_by == 6
    expect entries[5] == HistoryEntry {
      number: 6,
      written_on: march(21),
      by: "Managing Editor",
      capacity: :office,
      deed: :corrected,
      says: "Assigned to an editor: Ed, 5 Mar 2027",
      said: "Assigned to an editor: Ed, 3 Mar 2027",
      replaces: 2,
      replaced_by: none,
      reason: :wrong_day,
      note: "See my email of the 5th",
    }

    expect history(cast.ann)[5] == HistoryEntry { ..entries[5], note: none }
  })
}

test "people change only their own lines, until the office has" {
  play(() => {
    cast = half_reviewed()
    not_yours = "That line isn't yours to change. Ask the office."
    expect refusal(cast.ed, correcting(cast.ed, 2, march(2))) == not_yours
    expect refusal(cast.ann, correcting(cast.ann, 1, march(2))) == not_yours
    expect refusal(cast.ann, striking(cast.ann, 5)) == not_yours
    expect refusal(cast.sol, striking(cast.sol, 1)) == not_yours
    expect refusal(cast.sol, striking(cast.sol, 3)) == "The slip has no such entry."

    cast.ed.send(correcting(cast.ed, 5, march(12)))
    expect refusal(cast.ed, correcting(cast.ed, 5, march(13)))
      == "That line has been changed or struck out. Look at the slip again."
    cast.office.send(correcting(cast.office, 6, march(13)))
    expect refusal(cast.ed, correcting(cast.ed, 7, march(14))) == not_yours
  })
}

test "a correction has to change something, say why, and leave a slip that makes sense" {
  play(() => {
    office = half_reviewed().office
    expect refusal(office, correcting(office, 2, march(3))) == "That's what the line already says."
    expect refusal(office, correcting(office, 5, march(22))) == "That day hasn't come yet."
    expect refusal(office, Server.corrections.strike(seen_by(office), 5, Why {}))
      == "Choose a reason."
    expect refusal(office, striking(office, 1)).contains("Record a withdrawal instead.")
    expect refusal(office, striking(office, 3))
      .starts_with("“Report returned” on 11 Mar 2027 would then make no sense.")
    expect refusal(office, correcting(office, 1, march(4)))
      .starts_with("“Assigned to an editor” on 3 Mar 2027 would then make no sense.")
    expect history(office).size == 5
  })
}

test "the office is pointed to the draft when a later line is in a single form's way" {
  play(() => {
    cast = half_reviewed()
    office = cast.office
    sending_back = recording(office, NewHandover { kind: :sent_back, on: march(2) }, late)
    for call in [sending_back, correcting(office, 2, march(7)), striking(office, 3)] {
      expect refusal(office, call)
        .ends_with("Use “Make several changes” to put both right at once.")
    }

    expect refusal(cast.ed, striking(cast.ed, 3))
      .ends_with("Correct or strike out that line first.")
  })
}

test "a correction from an outdated slip is refused whole" {
  play(() => {
    cast = half_reviewed()
    (flo, flo_id) = invited("Flo", :editor)
    both = Correction { on: march(2), editor_id: flo_id }
    why = Why { reason: :wrong_person, note: "It was Flo" }
    outdated = Server.corrections.correct(seen_by(cast.office), 2, both, why)
    record(cast.sol, NewHandover { kind: :declined })
    before = history(cast.office)
    expect refusal(cast.office, outdated).contains("nothing was saved")
    expect history(cast.office) == before and row(cast.office).editor == "Ed"

    cast.office.send(Server.corrections.correct(seen_by(cast.office), 2, both, why))
    expect row(flo).charged?.office == 1
  })
}

test "striking out a decision puts the paper back with its reviewers" {
  play(() => {
    cast = in_review()
    record(cast.ed, NewHandover { kind: :decided, decision: :reject })
    wait_days(2)
    cast.ed.send(striking(cast.ed, 5))
    expect row(cast.rae).position.is_mine and row(cast.ann).charged?.reviewers == 2
    expect history(cast.ed)[5].said == "Decision made: Reject, 6 Mar 2027"
    expect history(cast.ann)[5].said == "Decision made, 6 Mar 2027"
  })
}

test "a reviewer's history has only their own entries and notes, numbered without gaps" {
  play(() => {
    cast = half_reviewed()
    record(cast.sol, NewHandover { kind: :reported }, Why { note: "Sorry for the wait" })
    cast.sol.send(correcting(cast.sol, 2, march(20)))
    expect history(cast.sol).map(entry => (entry.number, entry.replaces, copy entry.note))
      == [(1, none, none), (2, none, some("Sorry for the wait")), (3, some(2), none)]
    expect history(cast.rae).map(entry => copy entry.note) == [none, none]
    expect history(cast.ed)[5].note == "Sorry for the wait"
      and history(cast.ann)[5].by == "Reviewer 2"
  })
}

test "someone who was named as a reviewer by mistake sees that it was struck out" {
  play(() => {
    cast = half_reviewed()
    cast.ed.send(striking(cast.ed, 4))
    expect row(cast.sol).position.status == "Struck out" and not row(cast.sol).position.is_mine
    expect row(cast.ann).charged == Days { office: 2, editor: 13, reviewers: 5 }
  })
}
