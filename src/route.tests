import ./testing/days { day }

fn route_of(steps: [(Int, Step)]) -> Route {
  rest = steps.map(((number, step)) => Handover { step, on: day(number) })
  Route.of(Handover { step: :submitted, on: day(0) }, rest)
}

test "days on which reviews overlap are charged once, and a gap between them is the editor's" {
  route = route_of([
    (2, :assigned("ed")),
    (5, :sent_for_review(1)),
    (8, :sent_for_review(2)),
    (20, :reported(1)),
    (25, :declined(2)),
    (29, :sent_for_review(3)),
    (40, :reported(3)),
    (41, :decided(:minor_revision)),
    (44, :letter_sent(:minor_revision)),
  ])
  expect route.days(day(50)) == Days { office: 5, editor: 8, reviewers: 31, author: 6 }
  expect route.age(day(50)) == 50 and route.since == day(44) and route.due_on() == day(74)
}

test "a closed manuscript stops aging, and its open reviews are released" {
  route = route_of([(1, :assigned("ed")), (3, :sent_for_review(1)), (10, :withdrawn)])
  expect route.age(day(900)) == 10 and route.due_on() is none
  expect route.past_reviews.map(review => review.ending) == [some(:released)]
}

test "a review is due 28 days after the oldest that's still out was sent" {
  route = route_of([
    (1, :assigned("ed")),
    (3, :sent_for_review(1)),
    (9, :sent_for_review(2)),
    (12, :sent_for_review(3)),
    (13, :reported(1)),
  ])
  expect route.since == day(3) and route.due_on() == day(37)
}

test "a new editor starts a new stay, unless the reviewers have the manuscript" {
  expect route_of([(1, :assigned("ed")), (9, :assigned("flo"))]).since == day(9)
  expect route_of([(1, :assigned("ed")), (3, :sent_for_review(1)), (9, :assigned("flo"))]).since
    == day(3)
}

test "a clock that's set back charges nobody less than nothing" {
  expect route_of([(4, :assigned("ed"))]).days(day(1)) == Days { office: 4 }

  // The slip's lines reach day 9, so its age does too.
  in_review = route_of([(4, :assigned("ed")), (5, :sent_for_review(1)), (9, :sent_for_review(2))])
  expect in_review.days(day(7)) == Days { office: 4, editor: 1, reviewers: 4 }
}

test "what couldn't have happened is refused" {
  expect route_of([(1, each(:submitted, :resubmitted, :handed_back, :sent_for_review(1)))]) fails _
  expect route_of([(-1, :assigned("ed"))]) fails _
  expect route_of([
    (1, :assigned("ed")),
    (2, each(:assigned("ed"), :reported(1), :sent_back)),
  ]) fails _
  expect route_of([
    (1, :assigned("ed")), (2, :sent_for_review(1)), (3, :sent_for_review(1)),
  ]) fails _
  expect route_of([
    (1, :assigned("ed")), (2, :decided(:reject)), (3, :letter_sent(:accept)),
  ]) fails _
  expect route_of([(1, :withdrawn), (2, :assigned("ed"))]) fails _
}

// ## A slow model

const all_steps: List<Step> = [
  :sent_back,
  :assigned("ed"),
  :assigned("flo"),
  :handed_back,
  :sent_for_review(1),
  :sent_for_review(2),
  :sent_for_review(3),
  :reported(1),
  :declined(2),
  :reported(2),
  :recalled(3),
  :decided(:major_revision),
  :letter_sent(:major_revision),
  :resubmitted,
]

// Who has the manuscript on the night of a day, from nothing but the last thing that happened.
fn holder(steps: [(Int, Step)], night: Int) -> Desk {
  var desk = Desk.office, out = 0
  for (number, step) in steps {
    if number > night { break }
    match step {
      :sent_for_review(_) => out += 1
      :reported(_) | :declined(_) | :recalled(_) => out -= 1
      :decided(_) => out = 0
      else => {}
    }

    desk = match step {
      :sent_back | :letter_sent(_) => :author
      :handed_back | :decided(_) | :resubmitted => :office
      else => if out > 0 { :reviewers } else { :editor }
    }
  }

  desk
}

test "the days charged match a count of the nights, one by one" (choices: List<(u8, u8)>) {
  var steps = List<(Int, Step)>(), today = 0
  for (wait, choice) in choices {
    today += Int(wait) % 4
    so_far = route_of(steps)
    possible = all_steps.filter(step => so_far.allows(step))
    steps.push((today, possible[Int(choice) % possible.size]))
  }

  today += 3
  var counted = Days {}
  for night in 0..today { counted.charge(holder(steps, night), 1) }
  expect route_of(steps).days(day(today)) == counted
}
