// The desks that a manuscript can be on, and the days that are charged to them.

pub table Desk | label: Str {
  office       | "Office"
  editor       | "Editor"
  reviewers    | "Reviewers"
  author       | "Author"
}

pub data Days { office: Int = 0, editor: Int = 0, reviewers: Int = 0, author: Int = 0 }

pub fn Days.total(self) -> Int { @office + @editor + @reviewers + @author }

pub fn Days.at(self, desk: Desk) -> Int {
  match desk {
    :office => @office
    :editor => @editor
    :reviewers => @reviewers
    :author => @author
  }
}

pub fn Days.charge(edit self, desk: Desk, days: Int) {
  match desk {
    :office => @office += days
    :editor => @editor += days
    :reviewers => @reviewers += days
    :author => @author += days
  }
}

// A closed manuscript is on no desk. On any other, it's overdue after `allowance` days.
pub table Stage  | label: Str            | desk: Desk? | allowance: Int {
  checking       | "Being checked"       | :office     | 7
  being_fixed    | "Sent back for fixes" | :author     | 14
  with_editor    | "With the editor"     | :editor     | 14
  in_review      | "Under review"        | :reviewers  | 28
  decided        | "Letter to be sent"   | :office     | 7
  minor_revision | "In minor revision"   | :author     | 30
  major_revision | "In major revision"   | :author     | 60
  accepted       | "Accepted"            | none        | 0
  rejected       | "Rejected"            | none        | 0
  withdrawn      | "Withdrawn"           | none        | 0
}

// `next` is the stage that the decision's letter leads to.
pub table Decision | label: Str       | next: Stage {
  accept           | "Accept"         | :accepted
  minor_revision   | "Minor revision" | :minor_revision
  major_revision   | "Major revision" | :major_revision
  reject           | "Reject"         | :rejected
}

// How a review ended. One that's still out at a decision or a withdrawal is released.
pub table Ending | label: Str {
  reported       | "Report returned"
  declined       | "Declined"
  recalled       | "Recalled"
  released       | "No longer needed"
}
