import ./route
import ./testing/days { day }
import ./testing/slips { at, Attempt, slip_after, slip_with, write }

test "a second reviewer's assignment is just what it would be if they were the only one" {
  var alone = slip_with([(1, :assigned("ed")), (3, :sent_for_review(1)), (6, :declined(1))])
  write(edit alone, alone.correcting(3, at(5, :declined(1))), 7)
  write(edit alone, alone.striking(4), 8)
  write(edit alone, alone.recording(at(9, :decided(:accept))), 9)

  var second = slip_with([
    (1, :assigned("ed")),
    (2, :sent_for_review(1)),
    (3, :sent_for_review(2)),
    (4, :reported(1)),
    (6, :declined(2)),
  ])
  write(edit second, second.correcting(5, at(5, :declined(2))), 7)
  write(edit second, second.striking(6), 8)
  write(edit second, second.recording(at(9, :decided(:reject))), 9)

  expect Assignment(second, 2) == Assignment(alone, 1)
  expect Assignment(second, 2).entries.map(entry => entry.change.replaces())
    == [none, none, some(1), some(2)]
  expect Assignment(second, 2).past_reviews
    == [Review { seat: 1, sent_on: day(3), until: day(9), ending: :released }]
}

test "a reviewer and the office agree on that reviewer's lines and reviews" (
  attempts: [Attempt; 60],
) {
  (tides, seat) = (slip_after(attempts), each(1, 2))
  own = Assignment(tides, seat)
  lines = tides.lines().filter(line => line.handover.step.seat() == seat)
  expect own.lines.map(line => (line.handover.step.kind(), line.handover.on))
    == lines.map(line => (line.handover.step.kind(), line.handover.on))
  expect own.lines.map(line => own.entries[line.entry].written_on)
    == lines.map(line => tides.entries[line.entry].written_on)

  reviews = tides.route().reviews(day(60)).filter(review => review.seat == seat)
  expect route.all_reviews(own.open_reviews, own.past_reviews, day(60))
    == reviews.map(review => Review { ..review, seat: 1 })
}
