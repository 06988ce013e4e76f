// Where a manuscript stands, as one reader may know it. This is a row of the register, and the head
// of a slip.
import fields
import time { Date, days_between }
import ../share/custody { Days, Desk, Stage }
import ../share/words
import ./access { Dossier }
import ./assignment { Assignment }
import ./edition { Edition }
import ./naming
import ./route { OpenReview, Route }
import ./slip { Party }
import ./state { Names }

pub type Capacity = office | editor | author | reviewer

// `desk` is none once the wait is over. For a reviewer, all of this is about their own assignment.
pub data Position {
  status: Text,
  desk: Desk? = none,
  holder: Text = "",
  since: Date,
  due_on: Date? = none,
  is_mine: Bool = false,
}

// A reviewer gets none of the fields that have defaults.
pub data Summary {
  key number: Text,
  edition: Edition,
  title: Text,
  is_sample: Bool,
  capacity: Capacity,
  position: Position,
  days_waiting: Int?,
  days_overdue: Int,
  authors: Text = "",
  editor: Text = "",
  reviewers: Text = "",  // only for those who may know
  age: Int? = none,
  charged: Days? = none,
}

// Its figures agree, and a reviewer's has none.
pub spec fn adds_up(row: Summary) -> Bool {
  charged = row.charged else return row.age is none and row.capacity is :reviewer
  row.capacity is not :reviewer
    and charged.total() == row.age
    and every desk: Desk { charged.at(desk) >= 0 }
}

// It's with the reviewers while a review is out, and has been since the oldest of those was sent.
spec fn is_dated_by_its_holders(position: Position, out: [OpenReview]) -> Bool {
  if out.is_empty() { return position.desk != :reviewers }
  position.desk == :reviewers
    and out.any(review => review.sent_on == position.since)
    and every review in out { review.sent_on >= position.since }
}

pub Summary is fields.Fields

pub fn Summary.new(names: Names, opened: Dossier, today: Date) -> Summary {
  claim adds_up(result)
  claim if opened.contents is :whole(saved) { result.age == slip.age_on(today, saved) }
  claim if opened.contents is :whole(saved) {
    is_dated_by_its_holders(result.position, saved.route().open_reviews)
  }

  if opened.contents is :own(own) {
    return basics(opened, own.title, own.is_sample, reviewers_position(own), today)
  }

  saved = opened.slip()
  (details, course) = (saved.details(), saved.route())
  Summary {
    ..basics(opened, details.title, saved.is_sample, position_of(names, opened, course), today),
    authors: naming.authors(names, details),
    editor: course.editor_id.map(id => naming.person(names, id)) else "",
    reviewers: opened.reviewer_ids.map(id => naming.person(names, id)).join(", "),
    age: course.age(today),
    charged: course.days(today),
  }
}

fn basics(
  opened: Dossier,
  title: Str,
  is_sample: Bool,
  position: Position,
  today: Date,
) -> Summary {
  Summary {
    number: opened.number,
    edition: Edition(opened),
    title,
    is_sample,
    capacity: capacity_of(opened.party),
    days_waiting: position.desk.map(_ => max(0, days_between(position.since, today))),
    days_overdue: max(0, days_between(position.due_on else today, today)),
    position,
  }
}

pub fn capacity_of(party: Party) -> Capacity {
  match party {
    :office(_) => :office
    :editor(_) => :editor
    :author(_) => :author
    :reviewer(_) => :reviewer
  }
}

pub fn position_of(names: Names, opened: Dossier, course: Route) -> Position {
  Position {
    status: course.stage.label,
    desk: course.stage.desk,
    holder: holder(names, opened, course),
    since: course.held_since(),
    due_on: course.due_on(),
    is_mine: is_waiting_for_reader(opened, course),
  }
}

fn reviewers_position(own: Assignment) -> Position {
  if own.open_reviews.first() is some(review) {
    return Position {
      status: "Awaiting your report",
      desk: :reviewers,
      holder: "You",
      since: review.sent_on,
      due_on: review.sent_on.plus_days(Stage.in_review.allowance),
      is_mine: true,
    }
  }

  if own.past_reviews.last() is some(review) and review.ending is some(ending) {
    return Position { status: ending.label, since: review.until }
  }

  striking = own.entries.last() else panic("each seat has an entry")
  Position { status: "Struck out", since: striking.written_on }
}

fn holder(names: Names, opened: Dossier, course: Route) -> Text {
  match course.stage.desk {
    none => ""
    some(:office) => "The office"
    some(:editor) => naming.person(names, course.editor_id else "")
    some(:author) =>
      words.list(opened.slip().details().author_ids.map(id => naming.person(names, id)))
    some(:reviewers) =>
      words.list(course.open_reviews.map(review => naming.reviewer(names, opened, review.seat)))
  }
}

// Someone from the office may also be a manuscript's editor, or one of its reviewers.
fn is_waiting_for_reader(opened: Dossier, course: Route) -> Bool {
  match (opened.party, course.stage.desk) {
    (:office(_), some(:office)) | (:author(_), some(:author)) => true
    (:office(id) | :editor(id), some(:editor)) => course.editor_id == id
    (:office(id) | :editor(id), some(:reviewers)) =>
      course.open_reviews.any(review => { opened.reviewer_ids.get(review.seat - 1) == id })
    else => false
  }
}
