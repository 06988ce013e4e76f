// Sets as the server takes them.
import tasks
import time
import server/scenarios { kill, start }
import ./account { signed_in }
import ./draft { NewLine }
import ./handovers { NewHandover }
import ./main { play }
import ./manuscripts { Heading }
import ./people
import ./register
import ../share/roles
import ../share/kinds
import ./testing/casts { id, margo }
import ./testing/days { april, june, march, may }
import ./testing/starts { in_review, on_the_first_of_june, tides }
import ./testing/steps {
  correcting, days_of, preview, record, recording, refusal, row, saving, sheet_of,
}
import ./testing/touches { adding, deciding, moving_above, redating, striking_out }

with scenarios

fn sending(line: Int, name: Str, on: time.Date) -> Touch {
  adding(line, NewLine { kind: :sent_for_review, on, reviewer_id: id(name) })
}

test "a decision and its letter are corrected together, and the other lines stay as they were" {
  on_the_first_of_june(() => {
    office = margo()
    before = sheet_of(office)
    expect days_of(office) == [10, 16, 30, 36]
    (decision, letter) =
      (deciding(7, april(12), :major_revision), deciding(8, april(14), :major_revision))
    expect refusal(office, saving(office, [decision]))
      == "“Decision letter sent” on 14 Apr 2027 can't be saved. The letter has to give the editor's decision."

    office.send(saving(office, [decision, letter]))
    after = sheet_of(office)
    expect after.history.size == 12 and days_of(office) == [10, 16, 30, 36]
    expect after.history[9..].map(entry => entry.set) == [none, some(11), some(11)]
    expect after.lines[..6] == before.lines[..6] and after.lines[8..] == before.lines[8..]
    expect after.lines[8].by == "Annika"
      and after.lines.count(it => it.detail == "Major revision") == 2

    then = office.send(Server.register.slip(tides, may(31), false)).sheet
    expect then?.lines.count(line => line.detail == "Minor revision") == 2
    expect then?.history.size == 10
  })
}

test "the wrong reviewer is put right, and each person learns only their own part of it" {
  on_the_first_of_june(() => {
    (office, raquel, solomon) = (margo(), signed_in("raquel"), signed_in("solomon"))
    (raquels_slip, raquels_correction) = (sheet_of(raquel), correcting(raquel, 2, march(29)))
    touches = [
      striking_out(4),
      striking_out(6),
      sending(1, "timur", march(10)),
      adding(2, NewLine { kind: :reported, on: april(9), reviewer_id: id("timur") }),
      redating(8, april(15)),
    ]
    office.send(saving(office, touches, Why { reason: :wrong_person, note: "It was Timur" }))
    expect days_of(office) == [11, 16, 30, 35]
    for entry in sheet_of(office).history[10..] {
      expect (entry.by, entry.written_on, entry.reason, entry.note)
        == ("Margo", june(1), some(:wrong_person), some("It was Timur"))
    }

    annikas = sheet_of(signed_in("annika")).history[10..]
    expect annikas.size == 5
      and annikas.all(entry => entry.by == "The office" and entry.note is none)
    expect annikas.all(entry => entry.set == 11)
    expect annikas[2].says == "Sent for review: Reviewer 3, 10 Mar 2027"

    for entries in [sheet_of(signed_in("timur")).history, sheet_of(solomon).history[2..]] {
      expect entries.size == 2 and entries.all(entry => entry.note is none and entry.set is none)
    }

    expect sheet_of(raquel) == raquels_slip
    raquel.send(raquels_correction)
  })
}

test "an editor saves a set of their own lines, and nobody else but the office saves any" {
  on_the_first_of_june(() => {
    (edwin, annika, raquel) = (signed_in("edwin"), signed_in("annika"), signed_in("raquel"))
    touches: List<Touch> = [
      sending(1, "timur", march(7)),
      adding(2, NewLine { kind: :declined, on: march(9), reviewer_id: id("timur") }),
      redating(7, april(13)),
    ]
    before = sheet_of(edwin)
    expect refusal(edwin, saving(edwin, touches + [redating(8, april(15))]))
      .ends_with("That line isn't yours to change. Ask the office.")

    not_theirs = "Only the office and its editor can make several changes."
    expect refusal(raquel, saving(raquel, [redating(2, march(29))])) == not_theirs
    expect preview(raquel, []) fails calls.CallError { kind: :forbidden, .. }
    for role in [roles.Role.member, :managing_editor] {
      margo().send(Server.people.set_role(id("annika"), role))
      expect refusal(annika, saving(annika, [redating(9, may(21))])) == not_theirs
      expect preview(annika, []) fails calls.CallError { kind: :forbidden, .. }
    }

    expect sheet_of(edwin) == before
    edwin.send(saving(edwin, touches))
    expect days_of(edwin) == [9, 15, 32, 36]
  })
}

// Timur is sent the paper and recalled, over and over.
fn comings_and_goings(count: Int) -> List<Touch> {
  reviewer_id = id("timur")
  List.filled_by(count, index => {
    kind: kinds.Kind = if index % 2 == 0 { :sent_for_review } else { :recalled }
    adding(index, NewLine { kind, on: may(25), reviewer_id })
  })
}

test "a refused set leaves the slip as it was, and gives nobody a number or a sight of it" {
  on_the_first_of_june(() => {
    (office, timur, to_timur) = (margo(), signed_in("timur"), sending(1, "timur", may(25)))
    before = sheet_of(office)
    for (call, ending) in [
      (
        saving(office, [to_timur, adding(2, NewLine { kind: :withdrawn, on: june(2) })]),
        "That day hasn't come yet.",
      ),
      (saving(office, [to_timur, sending(2, "annika", may(25))]), "can't review their own paper."),
      (saving(office, [to_timur, sending(2, "edwin", may(25))]), "can't also be its reviewer."),
      (saving(office, [to_timur], Why {}), "Choose a reason."),
      (saving(office, [to_timur], Why { reason: :other }), "Say what the reason is."),
      (saving(office, [to_timur, striking_out(11)]), "isn't on the slip. Look at it again."),
      (saving(office, []), "no changes to save."),
      (saving(office, comings_and_goings(51)), "at most 50 changes, and this has 51."),
    ] {
      expect refusal(office, call).ends_with(ending)
      expect sheet_of(office) == before
      expect timur.post_call(Server.register.slip(tides, none, false)).status() == 404
    }

    record(office, NewHandover { kind: :sent_for_review, reviewer_ids: [id("boris")] })
    expect sheet_of(signed_in("annika")).lines[10].detail == "Reviewer 3"
    office.send(saving(office, comings_and_goings(50)))
    expect sheet_of(timur).history.size == 50
  })
}

test "an old paper is entered in one set, though its reviewer later became its editor" {
  on_the_first_of_june(() => {
    (office, florence) = (margo(), id("florence"))
    heading = Heading { title: "Reefs", author_ids: [id("boris")] }
    number = office.send(Server.manuscripts.enter(heading, march(1), Why { reason: :not_written }))
    lines = [
      NewLine { kind: :assigned, on: march(5), editor_id: id("edwin") },
      NewLine { kind: :sent_for_review, on: march(10), reviewer_id: florence },
      NewLine { kind: :reported, on: march(30), reviewer_id: florence },
      NewLine { kind: :decided, on: april(12), decision: :minor_revision },
      NewLine { kind: :letter_sent, on: april(14), decision: :minor_revision },
      NewLine { kind: :resubmitted, on: may(20) },
      NewLine { kind: :assigned, on: may(24), editor_id: florence },
    ]
    office.send(saving(office, List.filled_by(7, at => adding(at, lines[at])), number: number))
    expect days_of(office, number) == [10, 26, 20, 36]
  })
}

test "a set with a change to a line that has been replaced is refused, even from the new slip" {
  play(() => {
    cast = in_review()
    cast.ed.send(correcting(cast.ed, 3, march(5)))
    expect refusal(cast.office, saving(cast.office, [redating(3, march(4)), striking_out(4)]))
      == "One of those lines isn't on the slip. Look at it again."
  })
}

test "of a set and two other writes that race, one is saved, and a reader sees all or none of it" {
  play(() => {
    cast = in_review()
    attempts = [
      (cast.office, saving(cast.office, [striking_out(2), striking_out(3), striking_out(4)])),
      (cast.ed, saving(cast.ed, [redating(3, march(4)), redating(4, march(5))])),
      (cast.ann, recording(cast.ann, NewHandover { kind: :withdrawn })),
    ]

    simulate(only: [], () => {
      ends = tasks.map_index(4, i => {
        if i == 3 { return sheet_of(cast.ann).history.size }
        if attempts[i].0.post_call(attempts[i].1).status() < 300 { 7 - i } else { 0 }
      })

      expect ends[..3].count(size => size > 0) == 1
      saved = ends[..3].sum()
      expect row(cast.office).edition.entries == saved and (ends[3] == 4 or ends[3] == saved)
    })
  })
}

test "a set is saved whole and once, even if the server crashes or its disk fails" {
  play(() => {
    cast = in_review()
    same_call = cast.office.with_header("idempotency-key", "first")
    to_admin = adding(1, NewLine { kind: :sent_for_review, on: march(6), reviewer_id: id("admin") })
    set = saving(cast.office, [striking_out(3), moving_above(4, 3), to_admin])
    _ = simulate(() => same_call.post_call(set))
    expect row(cast.ann).edition.entries is 4 | 6
    same_call.send(set)
    kill()
    start([])
    expect row(cast.ann).edition.entries == 6
    expect row(cast.ann).position.holder == "Reviewer 2 and Reviewer 3"
  })
}
