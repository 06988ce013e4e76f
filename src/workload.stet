// How busy a reviewer is.
import time { Date, days_between }
import ../share/custody { Stage }

// A review that's out. It doesn't say of which paper.
pub data ReviewOut { reviewer_id: Text, sent_on: Date }

// `overdue` is how many of those that are out are overdue.
pub data Workload { key id: Text, out: Int = 0, overdue: Int = 0 }

// One for each of these people, in their order.
pub fn tally(ids: [Text], reviews: [ReviewOut], today: Date) -> List<Workload> {
  var busy = Map<Text, Workload>()
  for review in reviews {
    edit theirs = busy.get_or_insert(review.reviewer_id, Workload { id: review.reviewer_id })
    theirs.out += 1
    if days_between(review.sent_on, today) > Stage.in_review.allowance { theirs.overdue += 1 }
  }

  ids.map(id => busy.get(id) else Workload { id })
}
