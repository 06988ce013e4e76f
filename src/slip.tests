import ./testing/days { day }
import ./testing/slips { at, Attempt, change_for, slip_with, write }

test "a late entry goes where it happened, and leaves what the slip said before it was written" {
  var tides = slip_with([(1, :assigned("ed")), (20, :decided(:reject))])
  write(edit tides, tides.recording(at(5, :sent_for_review(1))), 30)
  expect tides.lines().map(line => line.entry) == [0, 1, 3, 2]
  expect tides.route().days(day(30)).reviewers == 15
  expect tides.as_of(day(29))?.route().days(day(29)).reviewers == 0
  expect tides.as_of(day(30)) == tides and tides.as_of(day(-1)) is none
}

test "a report that's written down after the decision of the same day goes before it" {
  tides = slip_with([
    (1, :assigned("ed")),
    (2, :sent_for_review(1)),
    (9, :decided(:accept)),
    (9, :reported(1)),
  ])
  expect tides.route().past_reviews.map(review => review.ending) == [some(:reported)]
}

test "a manuscript can go to the author and back twice in one day" {
  tides = slip_with([(1, :sent_back), (1, :resubmitted), (1, :sent_back), (1, :resubmitted)])
  expect tides.lines().map(line => line.entry) == [0, 1, 2, 3, 4]
}

test "a correction replaces a line, and keeps its place among others of its day" {
  var tides = slip_with([(1, :assigned("ed")), (1, :assigned("flo"))])
  write(edit tides, tides.correcting(1, at(1, :assigned("gus"))), 5)
  expect tides.lines().map(line => line.entry) == [0, 3, 2]
  expect tides.route().editor_id == "flo"
    and tides.entries[1].change.handover()?.step == :assigned("ed")
}

test "a correction can move a line past another" {
  var tides = slip_with([(1, :assigned("ed")), (2, :sent_for_review(1)), (4, :sent_for_review(2))])
  write(edit tides, tides.correcting(2, at(6, :sent_for_review(1))), 9)
  expect tides.lines().map(line => line.entry) == [0, 1, 3, 4]
}

test "no change may leave a later line making no sense" {
  tides = slip_with([(1, :assigned("ed")), (2, :sent_for_review(1)), (9, :reported(1))])
  expect tides.striking(2) fails Misfit { handover, .. } and handover == at(9, :reported(1))
  expect tides.correcting(2, at(10, :sent_for_review(1))) fails _
  expect tides.correcting(0, at(2, :submitted)) fails _
  expect tides.recording(at(5, :withdrawn)) fails _
  expect slip_with([]).striking(0) fails _
}

test "the latest title stands, and someone who was once an author is remembered" {
  var tides = slip_with([])
  write(edit tides, :amended(Details { title: "Waves", author_ids: ["bo"] }), 3)
  expect tides.details().title == "Waves" and tides.as_of(day(2))?.details().title == "Tides"
  expect tides.has_listed_as_author(each("ann", "bo")) and not tides.has_listed_as_author("cy")
}

test "an entry comes with a review if any of its own set is about one" {
  var tides = slip_with([(1, :assigned("ed")), (2, :sent_for_review(1))])
  for change in [Change.struck(2), :struck(1), :recorded(at(3, :sent_back), 1)] {
    write(edit tides, change, 5)
  }

  (tides.entries[3].set_start, tides.entries[4].set_start) = (3, 3)
  tides.entries[5].set_start = 5
  expect List.filled_by(6, position => comes_with_a_review(tides.entries, position))
    == [false, false, true, true, true, false]
}

test "after any run of changes, the slip reads for each past day as it did then" (
  attempts: List<Attempt>,
) {
  var tides = slip_with([(0, :assigned("ed"))]), evenings = List<Slip>()
  for today, attempt in attempts {
    write(edit tides, change_for(attempt, tides, today), today) catch _ {}
    expect tides.makes_sense()
    evenings.push(tides)
  }

  for number, evening in evenings { expect tides.as_of(day(number)) == evening }
}
