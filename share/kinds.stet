// The kinds of handover. `label` is what a slip's line says, and `action` is the button for it.

pub table Kind    | label: Str                  | action: Str {
  submitted       | "Submitted"                 | "Submit"
  assigned        | "Assigned to an editor"     | "Assign an editor"
  sent_back       | "Sent back for fixes"       | "Send back for fixes"
  sent_for_review | "Sent for review"           | "Send to reviewers"
  reported        | "Report returned"           | "Return the report"
  declined        | "Review declined"           | "Decline to review"
  recalled        | "Review recalled"           | "Recall the review"
  decided         | "Decision made"             | "Make a decision"
  handed_back     | "Handed back to the office" | "Hand back to the office"
  letter_sent     | "Decision letter sent"      | "Send the letter"
  resubmitted     | "New version submitted"     | "Submit a new version"
  withdrawn       | "Withdrawn"                 | "Withdraw"
}
