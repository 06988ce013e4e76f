// Parts that one person can't both have in a paper: editor and reviewer, or author and either.
import calls
import ./refusals
import ./slip { Line, Slip }

// ## Its editor can't review it

// The place of the first line that a change would leave sending the paper to whoever was then its
// editor. `finished` is the lines after the change. Both a single form and a draft refuse that.
pub fn first_sent_to_editor(saved: Slip, finished: [Line], reviewer_ids: [Text]) -> Size? {
  sendings = sendings_to_editor(finished, reviewer_ids)
  if sendings.is_empty() { return none }

  // A line that already did is let off, or a slip from before this rule couldn't be written on.
  already = sendings_to_editor(saved.lines(), reviewer_ids)
  finished.find_where(line => sendings.has(line.entry) and not already.has(line.entry))
}

// The entries of the lines that send it to whoever was then its editor.
fn sendings_to_editor(lines: [Line], reviewer_ids: [Text]) -> List<Size> {
  var editor_id: Text? = none, entries = List<Size>()
  for line in lines {
    if line.handover.step is :assigned(id) { editor_id = id }
    if line.handover.step is :sent_for_review(seat) and reviewer_ids.get(seat - 1) is some(id) {
      if editor_id == id { entries.push(line.entry) }
    }
  }

  entries
}

// Only a single form refuses today's editor too, whatever the day of the sending. A draft can enter
// the past of a paper whose reviewer later became its editor.
pub fn check_not_todays_editor(saved: Slip, reviewer_id: Str) {
  if saved.route().editor_id == reviewer_id {
    fail calls.invalid(refusals.editor_cannot_review, field: "reviewer_ids")
  }
}

// ## Its authors can't edit or review it (rule 9)
// directory.stet keeps an author off a new line. This is for listing someone who is already on one.

// The first line that stands and assigns or sends the paper to one of these people.
pub fn line_giving_a_part(saved: Slip, reviewer_ids: [Text], ids: [Text]) -> Line? {
  saved.lines().first_where(line => match line.handover.step {
    :assigned(id) => ids.has(id)
    :sent_for_review(seat) => reviewer_ids.get(seat - 1) is some(id) and ids.has(id)
    else => false
  })
}
