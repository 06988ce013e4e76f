// Follows a manuscript's handovers in the order that they happened, to find whose desk it's on and
// whom each day of waiting is charged to.
import time { Date, days_between }
import ../share/custody { Days, Decision, Desk, Ending, Stage }
import ./handover { Handover, Seat, Step }

// An unbroken time on one desk. It has the day on which it began, and not the day on which it
// ended, so a day belongs to whoever has the manuscript that night.
pub data Stay { desk: Desk, editor_id: Text?, from: Date, until: Date }
  where days_between(from, until) >= 0

pub fn Stay.days(self) -> Int { days_between(@from, @until) }

// Each stay begins on the day that the one before it ended.
pub spec fn is_unbroken(stays: [Stay], from: Date, until: Date) -> Bool {
  last = stays.last() else return from == until
  last.until == until and is_unbroken(stays[..stays.size - 1], from, last.from)
}

pub data OpenReview { seat: Seat, sent_on: Date }

// One of these handovers sent it, and none has ended it since.
pub spec fn is_still_out(review: OpenReview, handovers: [Handover]) -> Bool {
  last = handovers.last() else return false
  is_sending(last, review)
    or (not ends(last.step, review.seat) and is_still_out(review, handovers[..handovers.size - 1]))
}

spec fn is_sending(handover: Handover, review: OpenReview) -> Bool {
  handover.step == :sent_for_review(review.seat) and handover.on == review.sent_on
}

spec fn ends(step: Step, seat: Seat) -> Bool {
  step == :reported(seat)
    or step == :declined(seat)
    or step == :recalled(seat)
    or step is :decided(_) | :withdrawn
}

// A review that's still out has no ending, and runs until today.
pub data Review { seat: Seat, sent_on: Date, until: Date, ending: Ending? }

pub fn Review.days(self) -> Int { days_between(@sent_on, @until) }

// A handover that couldn't have happened, and the stage that the manuscript was at.
pub data Misfit { handover: Handover, stage: Stage }

pub type Route {
  pub readonly submitted_on: Date,
  pub readonly stage: Stage = :checking,
  pub readonly since: Date,  // the day that it came to this desk, or was closed
  pub readonly editor_id: Text? = none,
  pub readonly decision: Decision? = none,  // the latest
  pub readonly open_reviews: List<OpenReview> = [],
  pub readonly past_reviews: List<Review> = [],
  pub readonly latest_day: Date,  // of the last handover
  past_stays: List<Stay> = [],
}
  claim days_between(@since, @latest_day) >= 0
  claim @past_stays.sum(stay => stay.days()) == days_between(@submitted_on, @since)
  claim is_unbroken(@past_stays, @submitted_on, @since)
  claim if @stage.desk is none { @since == @latest_day }
  // The reviewers are charged while one of them has the manuscript, and at no other time.
  claim (@stage.desk == :reviewers) == (@open_reviews.size > 0)

// Fails with the first Misfit.
pub fn Route.of(first: Handover, rest: [Handover]) -> Route {
  claim if succeeds {
    last = rest.last() else first
    result.submitted_on == first.on
      and result.latest_day == last.on
      and (result.stage.desk is none) == closes(last.step)
  }

  // Nothing follows a line that closes it.
  claim if succeeds {
    not closes(first.step) and every i in 1..rest.size { not closes(rest[i - 1].step) }
  }

  claim if succeeds {
    every review: OpenReview {
      result.open_reviews.has(review) == is_still_out(review, [first] + rest)
    }
  }

  if first.step is not :submitted { fail Misfit { handover: first, stage: :checking } }
  var route = Route { submitted_on: first.on, since: first.on, latest_day: first.on }
  for done, handover in rest {
    invariant route.submitted_on == first.on
    invariant route.latest_day == (rest[..done].last() else first).on
    invariant (route.stage.desk is none) == closes((rest[..done].last() else first).step)
    invariant every i in 1..done { not closes(rest[i - 1].step) }
    invariant every review: OpenReview {
      route.open_reviews.has(review) == is_still_out(review, [first] + rest[..done])
    }

    route.follow(handover)
  }

  route
}

pub spec fn closes(step: Step) -> Bool { step is :withdrawn | :letter_sent(:accept | :reject) }

// Whether this step could be the next.
pub fn Route.allows(self, step: Step) -> Bool {
  match step {
    :submitted => false
    :sent_back => @stage is :checking
    :assigned(id) => @stage is :checking or (@is_in_editors_care() and @editor_id != id)
    :handed_back => @stage is :with_editor
    :sent_for_review(seat) => @is_in_editors_care() and not @is_out_with(seat)
    :reported(seat) | :declined(seat) | :recalled(seat) => @is_out_with(seat)
    :decided(_) => @is_in_editors_care()
    :letter_sent(decision) => @stage is :decided and @decision == decision
    :resubmitted => @stage.desk == :author
    :withdrawn => @stage.desk is not none
  }
}

fn Route.is_in_editors_care(self) -> Bool { @stage is :with_editor | :in_review }

pub fn Route.is_out_with(self, seat: Seat) -> Bool {
  @open_reviews.any(review => review.seat == seat)
}

pub fn Route.follow(edit self, handover: Handover) {
  claim if succeeds {
    (old @stage).desk is not none
      and @submitted_on == old @submitted_on
      and @latest_day == handover.on
      and (@stage.desk is none) == closes(handover.step)
  }

  claim if succeeds { are_out_after(old @open_reviews, handover, @open_reviews) }

  Handover { step, on } = handover
  desk = @stage.desk else fail Misfit { handover, stage: @stage }
  if days_between(@latest_day, on) < 0 or not @allows(step) {
    fail Misfit { handover, stage: @stage }
  }

  (open_reviews, ended) = reviews_after(@open_reviews, handover)
  stage = stage_after(step, has_reviews_out: not open_reviews.is_empty())
  if stage != @stage or (stage is :with_editor and step is :assigned(_)) {
    @past_stays.push(Stay { desk, editor_id: @editor_id, from: @since, until: on })
    @since = on
  }

  if step is :assigned(id) { @editor_id = id }
  if step is :decided(decision) { @decision = decision }
  (@stage, @open_reviews, @latest_day) = (stage, open_reviews, on)
  @past_reviews.extend(ended)
}

fn stage_after(step: Step, has_reviews_out: Bool) -> Stage {
  if has_reviews_out { return :in_review }
  match step {
    :submitted | :handed_back | :resubmitted => :checking
    :sent_back => :being_fixed
    :assigned(_) | :sent_for_review(_) | :reported(_) | :declined(_) | :recalled(_) => :with_editor
    :decided(_) => :decided
    :letter_sent(decision) => decision.next
    :withdrawn => :withdrawn
  }
}

// Returns the reviews that are out after a handover, and those that it ends.
fn reviews_after(out: [OpenReview], handover: Handover) -> (List<OpenReview>, List<Review>) {
  claim are_out_after(out, handover, result.0)

  var open = List<OpenReview>(), ended = List<Review>()
  for review in out {
    if ending_of(review.seat, handover.step) is some(ending) {
      OpenReview { seat, sent_on } = review
      ended.push(Review { seat, sent_on, until: handover.on, ending })
    } else {
      open.push(review)
    }
  }

  if handover.step is :sent_for_review(seat) {
    open.push(OpenReview { seat, sent_on: handover.on })
  }

  (open, ended)
}

spec fn are_out_after(before: [OpenReview], handover: Handover, after: [OpenReview]) -> Bool {
  every review: OpenReview {
    after.has(review)
      == (is_sending(handover, review)
        or (before.has(review) and not ends(handover.step, review.seat)))
  }
}

// Returns the reviews that are out after these handovers, and those that have ended.
pub fn reviews_in(handovers: [Handover]) -> (List<OpenReview>, List<Review>) {
  claim every review: OpenReview { result.0.has(review) == is_still_out(review, handovers) }

  var open = List<OpenReview>(), past = List<Review>()
  for done, handover in handovers {
    invariant every review: OpenReview {
      open.has(review) == is_still_out(review, handovers[..done])
    }

    (still_open, ended) = reviews_after(open, handover)
    open = still_open
    past.extend(ended)
  }

  (open, past)
}

fn ending_of(seat: Seat, step: Step) -> Ending? {
  match step {
    :reported(whose) if whose == seat => :reported
    :declined(whose) if whose == seat => :declined
    :recalled(whose) if whose == seat => :recalled
    :decided(_) | :withdrawn => :released
    else => none
  }
}

// ## Counting days

// The days from submission to today, or to the day that it was closed.
pub fn Route.age(self, today: Date) -> Int { days_between(@submitted_on, @last_day(today)) }

// If the server's clock is set back, today can be before the last handover.
pub fn Route.last_day(self, today: Date) -> Date {
  is_running = @stage.desk is not none and days_between(@latest_day, today) > 0
  if is_running { today } else { @latest_day }
}

// Every stay so far, in order. The one that's under way ends today.
pub fn Route.stays(self, today: Date) -> List<Stay> {
  claim result.sum(stay => stay.days()) == @age(today)
  claim is_unbroken(result, @submitted_on, @last_day(today))

  var stays = copy @past_stays
  if @stage.desk is some(desk) {
    stays.push(Stay { desk, editor_id: @editor_id, from: @since, until: @last_day(today) })
  }

  stays
}

pub fn Route.reviews(self, today: Date) -> List<Review> {
  all_reviews(@open_reviews, @past_reviews, today)
}

// Every review so far, in the order that they were sent.
pub fn all_reviews(open: [OpenReview], past: [Review], today: Date) -> List<Review> {
  still_out = open.map(review => {
    OpenReview { seat, sent_on } = review
    Review { seat, sent_on, until: max(today, sent_on), ending: none }
  })

  (past + still_out).sorted_by(review => (review.sent_on.day_number(), review.seat))
}

pub fn Route.days(self, today: Date) -> Days {
  claim result.total() == @age(today)

  // Nobody is charged less than nothing, so nobody is charged more than the manuscript's age.
  claim result.office >= 0 and result.editor >= 0 and result.reviewers >= 0 and result.author >= 0

  var days = Days {}
  stays = @stays(today)
  for done, stay in stays {
    invariant days.total() == stays[..done].sum(earlier => earlier.days())
    invariant days.office >= 0 and days.editor >= 0 and days.reviewers >= 0 and days.author >= 0

    days.charge(stay.desk, stay.days())
  }

  days
}

// The day on which whoever has it now got it, or that it was closed. Under review, that goes by the
// oldest review that's still out, which may have been sent long after the stay began.
pub fn Route.held_since(self) -> Date {
  @open_reviews.min_by(review => review.sent_on)?.sent_on else @since
}

// The last day on which it isn't overdue.
pub fn Route.due_on(self) -> Date? {
  if @stage.desk is none { return none }
  @held_since().plus_days(@stage.allowance)
}
