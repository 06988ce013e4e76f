import ./testing/days { day }
import ./testing/slips { at, slip_with, write }
import ./testing/touches { adding, moving_above, moving_below, redating, striking_out }

// Entries 3 to 5 are all of day 2.
fn sent_to_three() -> Slip {
  slip_with([
    (0, :assigned("ed")),
    (2, :sent_for_review(1)),
    (2, :sent_for_review(2)),
    (2, :sent_for_review(3)),
    (5, :reported(1)),
  ])
}

fn drafted(touches: [Touch], saved: Slip = sent_to_three()) -> Draft {
  Draft(saved, ["rae", "sol", "tam"], touches)
}

// Added lines are shown below zero.
fn numbers(rows: [Row]) -> List<Int> {
  rows.map(row => match row.id {
    :entry(number) => number
    :added(number) => -number
  })
}

fn order_after(touches: [Touch]) -> List<Int> { numbers(drafted(touches).rows) }

fn changed_by(touches: [Touch]) -> List<Int> {
  numbers(drafted(touches).rows.filter(row => row.is_changed()))
}

test "an added line, or one given another day, starts last in its day" {
  expect order_after([adding(1, NewLine { kind: :withdrawn, on: day(2) }), redating(6, day(2))])
    == [1, 2, 3, 4, 5, -1, 6]
  expect order_after([redating(3, day(0))]) == [1, 2, 3, 4, 5, 6]
  expect order_after([redating(3, day(5))]) == [1, 2, 4, 5, 6, 3]
}

test "nothing goes above the submission, whatever its day" {
  expect order_after([redating(1, day(2)), redating(6, day(-4))]) == [1, 6, 2, 3, 4, 5]
  expect drafted([each(moving_above(2, 1), moving_below(1, 2))]) fails _
  expect drafted([adding(1, NewLine { kind: :submitted, on: day(0) })]) fails _
}

test "a line counts once, and not at all if it ends as it began" {
  expect changed_by([redating(3, day(1)), redating(3, day(3)), redating(3, day(4))]) == [3]
  expect changed_by([redating(3, day(4)), redating(3, day(2))]).is_empty()
  expect changed_by([moving_below(3, 4), moving_above(3, 4)]).is_empty()
  expect changed_by([moving_below(3, 4), moving_below(4, 3)]).is_empty()
  withdrawal = adding(1, NewLine { kind: :withdrawn, on: day(2) })
  expect changed_by([withdrawal, Touch { line: :added(1), act: :strike }]).is_empty()
}

test "of lines that change places, only the one that was moved counts" {
  expect changed_by([moving_below(3, 4)]) == [3] and changed_by([moving_above(4, 3)]) == [4]
  expect changed_by([moving_below(3, 4), moving_above(3, 4), moving_above(4, 3)]) == [4]
  expect changed_by([moving_above(5, 3), moving_below(3, 4), moving_below(4, 3)]) == [5]
  expect changed_by([moving_below(3, 4), striking_out(4)]) == [4]
}

test "a line can't be moved out of its day" {
  expect order_after([moving_above(6, 5), moving_above(3, 2)]) == [1, 2, 3, 4, 5, 6]
}

test "a move still passes a line that someone else has since corrected" {
  var corrected_since = slip_with([(1, :assigned("ed")), (1, :assigned("flo"))])
  write(edit corrected_since, corrected_since.correcting(1, at(1, :assigned("gus"))), 5)
  expect numbers(drafted([moving_above(3, 2)], corrected_since).rows) == [1, 3, 4]
}

test "a change is dropped once its line has been replaced, unless it had come to nothing" {
  var changed = sent_to_three()
  write(edit changed, changed.correcting(3, at(3, :sent_for_review(2))), 9)
  write(edit changed, changed.striking(4), 9)
  touches = [redating(4, day(1)), redating(5, day(1)), redating(5, day(2)), redating(6, day(7))]
  expect dropped_lines(changed, [], touches).map(line => line.entry + 1) == [4]
  expect numbers(drafted(touches, changed).rows.filter(row => row.is_changed())) == [6]
}

test "new reviewers are numbered after the old, in the order of the finished slip" {
  to = NewLine { kind: :sent_for_review, on: day(4), reviewer_id: "uma" }
  made = drafted([
    adding(1, to),
    adding(2, NewLine { ..to, on: day(1), reviewer_id: "vic" }),
    adding(3, NewLine { ..to, on: day(3), reviewer_id: "wen" }),
    adding(4, NewLine { kind: :reported, on: day(6), reviewer_id: "uma" }),
    Touch { line: :added(2), act: :strike },
  ])
  expect made.reviewer_ids == ["rae", "sol", "tam", "wen", "uma"]
  expect made.lines(sent_to_three())[5..].map(line => copy line.handover.step)
    == [:sent_for_review(4), :sent_for_review(5), :reported(1), :reported(5)]
}

// ## A plain model
// It's a list that is rearranged by hand, as on paper.

type SmallDay = Int where 0 <= it <= 3
type Gesture = add(SmallDay) | redate(u8, SmallDay) | strike(u8) | up(u8) | down(u8)

data Card { id: LineId, on: Date }

fn put_last_in_day(edit cards: List<Card>, card: Card) {
  cards.insert(1 + cards[1..].count(other => other.on <= card.on), card)
}

// Returns the touch that a page would send, or none where it offers no such thing.
fn make(edit cards: List<Card>, gesture: Gesture, turn: Int, first: [Card]) -> Touch? {
  if gesture is :add(number) {
    put_last_in_day(edit cards, Card { id: :added(turn), on: day(number) })
    return adding(turn, NewLine { kind: :sent_back, on: day(number) })
  }

  if cards.size == 1 { return none }
  (:redate(choice, _) | :strike(choice) | :up(choice) | :down(choice)) = gesture else never
  at = 1 + Int(choice) % (cards.size - 1)
  card = copy cards[at]
  if gesture is :redate(_, number) {
    // A return to its own day is tested above.
    redated = Card { ..card, on: day(number) }
    if redated == card or first.has(redated) { return none }
    _ = cards.remove(at)
    put_last_in_day(edit cards, redated)
    return Touch { line: card.id, act: :correct(Correction { on: redated.on }) }
  }

  if gesture is :strike(_) { return Touch { line: cards.remove(at).id, act: :strike } }
  to = if gesture is :up(_) { at - 1 } else { at + 1 }
  if to == 0 or cards.get(to)?.on != card.on { return none }
  cards.swap(at, to)
  passed = cards[at].id
  Touch { line: card.id, act: if to < at { :move_above(passed) } else { :move_below(passed) } }
}

test "a draft has the model's order, and its entries make exactly that slip" (
  gestures: List<Gesture>,
) {
  saved = sent_to_three()
  first = saved.lines().map(line => Card { id: :entry(line.entry + 1), on: line.handover.on })
  var cards = copy first, touches = List<Touch>()
  for turn, gesture in gestures {
    if make(edit cards, gesture, turn, first) is some(touch) { touches.push(touch) }
  }

  made = drafted(touches)
  rows = made.rows.filter(row => not row.is_struck)
  expect rows.map(row => Card { id: row.id, on: row.handover.on }) == cards

  var finished = copy saved
  for one in made.changes(saved) { write(edit finished, one.change, 9) }
  expect finished.lines() == made.lines(saved)
  expect made.changes(saved).size == made.rows.count(row => row.is_changed())

  // A line that wasn't touched, or that has the same lines above it, keeps its entry.
  for at, card in cards {
    was_at = first.find(card) else continue
    is_as_it_began = Set.of(cards[..at].filter(it => first.has(it)).map(it => it.id))
      == Set.of(first[..was_at].filter(it => cards.has(it)).map(it => it.id))
    if is_as_it_began or not touches.any(touch => touch.line == card.id) {
      expect finished.lines()[at].entry == was_at
    }
  }
}
