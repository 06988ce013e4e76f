import ./corrections { Correction }
import ./draft { LineId, NewLine, Touch }
import ./slip { Entry }
import ./testing/days { day }
import ./testing/slips { at, slip_with }
import ./testing/touches { adding, moving_above, redating, striking_out }

// Ed had it from day 1, and Flo has since day 6. She wrote entry 5, and it's now day 9.
fn taken_over() -> Slip {
  var made = slip_with([(1, :assigned("ed")), (2, :sent_for_review(1)), (6, :assigned("flo"))])
  report = made.recording(at(6, :reported(1)))
  made.entries.push(Entry { change: report, by: :editor("flo"), written_on: day(6) })
  made
}

// Ed and Rae have left.
const accounts: List<Member> = [
  Member { id: "ann", name: "", role: 1 },
  Member { id: "ed", name: "", role: 1, disabled: true },
  Member { id: "flo", name: "", role: 1 },
  Member { id: "gus", name: "", role: 1 },
  Member { id: "rae", name: "", role: 0, disabled: true },
  Member { id: "tam", name: "", role: 0 },
]

// The line that's marked, and why.
fn fault(
  touches: [Touch],
  by: Party = :office("mo"),
  saved: Slip = taken_over(),
) -> (LineId, Text)? {
  made = Draft(saved, ["rae"], touches)
  _ = Judge { saved, party: by, today: day(9), accounts }.follow(made) catch found {
    return (found.row.id, found.refusal.message)
  }

  none
}

fn why(touches: [Touch], by: Party = :office("mo")) -> Text { fault(touches, by)?.1 else "" }

fn sending(to: Text, on: Int) -> Touch {
  adding(1, NewLine { kind: :sent_for_review, on: day(on), reviewer_id: to })
}

fn reassigning(number: Int, to: Text, on: Int) -> Touch {
  Touch { line: :entry(number), act: :correct(Correction { on: day(on), editor_id: to }) }
}

test "only the finished slip is judged, and its first bad line is marked" {
  expect fault([striking_out(3)])?.0 == :entry(5)
  expect fault([striking_out(3), striking_out(5)]) is none
  expect fault([redating(5, day(10)), redating(3, day(0))])?.0 == :entry(3)

  // The first of two lines that say the same is the one that fits.
  again = adding(1, NewLine { kind: :assigned, on: day(6), editor_id: "flo" })
  expect fault([again]) == (:added(1), "They were already its editor.")
}

test "each change has to have a day that could be right" {
  expect why([redating(5, day(9))]) == ""
  expect why([redating(5, day(10))]) == "That day hasn't come yet."
  expect why([redating(1, day(-10_000))]) == "Check the year."
  expect fault([redating(1, day(2))]) == (:entry(2), "It wasn't submitted until 3 Jan 2027.")
  expect why([striking_out(1)]).starts_with("Every slip starts with a submission.")
}

test "nobody is put on a line who has left, or is an author, but they can stay on one" {
  expect why([sending(each("rae", "nobody"), 7)]).contains("has no account, or has left")
  expect why([sending("ann", 7)]) == "An author can't review their own paper."
  expect why([reassigning(4, each("ed", "tam"), 6)]) == "Choose one of the editors."
  expect why([reassigning(4, "ann", 6)]) == "An author can't edit their own paper."
  expect why([reassigning(2, "ed", 0), redating(3, day(1)), redating(5, day(7))]) == ""
}

test "nobody is sent a paper while they're its editor, but they may be before or after" {
  expect why([sending("flo", 5)]) == ""
    and why([sending("flo", 6)]) == refusals.editor_cannot_review
  expect why([sending("flo", 7), reassigning(4, "gus", 6)]) == ""
  expect fault([sending("gus", 3), reassigning(2, "gus", 1)])
    == (:added(1), refusals.editor_cannot_review)

  // A line that wasn't touched is marked too, unless it was already so.
  sent_to_old_editor = slip_with([(1, :assigned("rae")), (2, :sent_for_review(1))])
  expect fault([redating(2, day(0))], saved: sent_to_old_editor) is none
  expect fault([redating(3, day(3))], saved: sent_to_old_editor)?.1 == refusals.editor_cannot_review
  took_over = slip_with([(1, :assigned("ed")), (2, :sent_for_review(1)), (3, :assigned("rae"))])
  expect fault([redating(4, day(1))], saved: took_over)
    == (:entry(3), refusals.editor_cannot_review)
}

test "an editor changes only their own lines, in their own time" {
  flo = Party.editor("flo")
  expect why([redating(5, day(8)), sending("tam", 6)], flo) == ""
  expect why([each(redating(5, day(5)), moving_above(5, 4), sending("tam", 5))], flo)
    == refusals.not_in_your_time
  expect why([each(redating(4, day(5)), striking_out(3))], flo) == refusals.not_yours_to_change
  expect why([adding(1, NewLine { kind: :withdrawn, on: day(8) })], flo)
    == refusals.not_yours_to_record
}
