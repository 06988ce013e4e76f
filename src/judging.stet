// Whether a draft could be saved. Only its finished slip is judged, a line at a time from the top.
// The draft's screen and the saving of its set both ask here, so they can't disagree.
import calls { CallError }
import time { Date }
import server/members { Member }
import ./choices
import ./conflicts
import ./directory
import ./draft { Draft, Row }
import ./parties
import ./refusals
import ./repeats
import ./route { Route }
import ./slip { Party, Slip }
import ./writing

// `accounts` has those of the people whom the draft names.
pub data Judge { saved: Slip, party: Party, today: Date, accounts: List<Member> }

// The first row that would be refused.
pub data Fault { row: Row, refusal: CallError }

// Returns the finished slip's route, or fails with a Fault.
pub fn Judge.follow(self, made: Draft) -> Route {
  (first, finished) = (made.rows[0], made.lines(@saved))
  sent_to_editor = conflicts.first_sent_to_editor(@saved, finished, made.reviewer_ids)
  var course = Route.of(first.handover, []) catch _ { panic("the submission stays first") }
  var place = 0  // of the row among the finished lines
  for index, row in made.rows {
    {
      if row.is_changed() { @check_change(row, made.reviewer_ids, course.editor_id) }
      if index > 0 and not row.is_struck {
        place += 1
        if sent_to_editor == place { fail calls.invalid(refusals.editor_cannot_review) }
        course.follow(row.handover) catch misfit {
          fail refusals.why_not(misfit, first.handover.on)
        }

        if row.was is none {
          repeats.check_new_line(@saved, row.handover, finished[place + 1..])
        }
      }
    } catch refusal {
      fail Fault { row, refusal }
    }
  }

  course
}

// `editor_id` is the editor that the finished slip has just above this row.
fn Judge.check_change(self, row: Row, reviewer_ids: [Text], editor_id: Text?) {
  step = row.handover.step
  if row.was is some(line) {
    if not parties.may_replace(@party, reviewer_ids, @saved.entries[line.entry]) {
      fail calls.forbidden(refusals.not_yours_to_change)
    }
  } else if not parties.may_record(@party, step) {
    fail calls.forbidden(refusals.not_yours_to_record)
  }

  // A set has one writer, so it would put her name on her own review.
  if parties.acting_as(@party, reviewer_ids, step) != @party {
    fail calls.forbidden(
      "A draft can't record or change your own report or declining. Use the single form on the slip, which doesn't give your name."
    )
  }

  if row.is_struck {
    if step is :submitted { fail calls.invalid(refusals.keeps_its_submission) }
    return
  }

  choices.check_day(row.handover.on, @today)
  if @party is :editor(id) and editor_id != id { fail calls.forbidden(refusals.not_in_your_time) }

  // Someone who has left can stay on a line, but can't be put on one.
  if row.was?.handover.step == step { return }
  if step is :assigned(id) { directory.check_may_edit(@account(id), @saved, id) }
  if step is :sent_for_review(seat) {
    id = reviewer_ids[seat - 1]
    directory.check_may_review(@account(id), @saved, id)
  }
}

fn Judge.account(self, id: Str) -> Member? { @accounts.first_where(member => member.id == id) }
