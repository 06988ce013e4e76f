// How busy a reviewer is.
import time { Date, days_between }
import ../share/custody { Stage }

// A review that's out. It doesn't say of which paper.
pub data ReviewOut { reviewer_id: Text, sent_on: Date }

// `overdue` is how many of those that are out are overdue.
pub data Workload { key id: Text, out: Int = 0, overdue: Int = 0 }

// One for each of these people, in their order.
pub fn tally(ids: [Text], reviews: [ReviewOut], today: Date) -> List<Workload> {
  claim result.size == ids.size
  claim every index, id in ids { is_tally_of(result[index], id, reviews, today) }

  var busy = Map<Text, Workload>()
  for done, review in reviews {
    invariant every id: Text {
      is_tally_of(busy.get(id) else Workload { id }, id, reviews[..done], today)
    }

    edit theirs = busy.get_or_insert(review.reviewer_id, Workload { id: review.reviewer_id })
    theirs.out += 1
    if days_between(review.sent_on, today) > Stage.in_review.allowance { theirs.overdue += 1 }
  }

  ids.map(id => busy.get(id) else Workload { id })
}

pub spec fn is_tally_of(shown: Workload, id: Text, reviews: [ReviewOut], today: Date) -> Bool {
  shown.id == id
    and shown.out == reviews.count(it => it.reviewer_id == id)
    and shown.overdue
      == reviews.count(it => it.reviewer_id == id and days_between(it.sent_on, today) > 28)
}
