// Several changes to a slip, before they're saved. The page keeps only what was done, as a list of
// touches, and the server plays those over the slip as it now stands. What comes of that needn't
// make sense.
import calls
import time { Date }
import ../share/custody { Decision }
import ../share/kinds { Kind }
import ./choices
import ./corrections { Correction }
import ./handover { Handover, Seat, Step }
import ./slip { Change, Line, SetChange, Slip }

// A line that's on the slip goes by its entry's number. The page numbers those that it adds.
pub type LineId = entry(Int) | added(Int)

// Each kind reads only the fields that it needs. A reviewer may have no seat yet.
pub data NewLine {
  kind: Kind,
  on: Date,
  editor_id: Text? = none,
  reviewer_id: Text? = none,
  decision: Decision? = none,
}

// A move names the line that it passes, so that it means the same once the slip has changed.
pub type Act = add(NewLine) | correct(Correction) | strike | move_above(LineId) | move_below(LineId)

pub data Touch { line: LineId, act: Act }

// `was` is none for a line that the draft adds.
pub data Row { id: LineId, handover: Handover, was: Line?, is_struck: Bool, is_moved: Bool }

pub fn Row.is_changed(self) -> Bool { @is_struck or @is_moved or @was?.handover != @handover }

// The rows are in the order of the finished slip, with any that are struck out still in place.
// `reviewer_ids` goes on from the slip's own.
pub data Draft { rows: List<Row>, reviewer_ids: List<Text> }

pub fn Draft.new(saved: Slip, reviewer_ids: [Text], touches: [Touch]) -> Draft {
  var layout = Layout(saved)
  for turn, touch in touches { layout.play(saved, touch, turn) }

  lines = layout.in_order()
  moved = moved_lines(lines)
  var rows = List<Row>(), ids: List<Text> = reviewer_ids
  for line in lines {
    (step, was): (Step, Line?) = match line.source {
      :slip(standing, _) => (standing.handover.step, standing)
      :draft(new) => (added_step(new, edit ids), none)
    }

    handover = Handover { step: choices.corrected_step(step, line.says), on: line.says.on }
    is_moved = moved.has(line.id)
    rows.push(Row { id: line.id, handover, was, is_struck: line.is_struck, is_moved })
  }

  Draft { rows, reviewer_ids: ids }
}

// The form that added the line has closed, so a refusal has no field to be shown at.
fn added_step(new: NewLine, edit reviewer_ids: List<Text>) -> Step {
  choices.new_step(new.kind, new.editor_id, new.decision, () => {
    seat_of(try new.reviewer_id, edit reviewer_ids)
  }) catch refusal {
    fail calls.CallError { ..refusal, field: none }
  }
}

// Someone who is new to the manuscript takes the next seat.
fn seat_of(id: Text, edit reviewer_ids: List<Text>) -> Seat {
  if reviewer_ids.find(id) is some(index) { return index + 1 }
  reviewer_ids.push(id)
  reviewer_ids.size
}

pub fn Draft.change_count(self) -> Size { @rows.count(row => row.is_changed()) }

// The lines that these touches had changed, and that have since been corrected or struck out.
pub fn dropped_lines(saved: Slip, reviewer_ids: [Text], touches: [Touch]) -> List<Line> {
  touched = Set.of(touches.map(touch => touch.line))
  var dropped = List<Line>()
  for position, entry in saved.entries {
    id = LineId.entry((entry.change.replaces() else continue) + 1)
    if not touched.has(id) { continue }
    rows = Draft(saved.before_entry(position), reviewer_ids, touches).rows
    if rows.first_where(row => row.id == id and row.is_changed())?.was is some(line) {
      dropped.push(line)
    }
  }

  dropped
}

// Everyone whom the touches would put on a line.
pub fn people_named(touches: [Touch]) -> Set<Text> {
  Set.of(touches.flat_map(touch => {
    ids: List<Text?> = match touch.act {
      :add(new) => [new.editor_id, new.reviewer_id]
      :correct(correction) => [correction.editor_id]
      else => []
    }

    ids.filter_map(id => id)
  }))
}

// ## Playing the touches

type Source = slip(line: Line, place: Size) | draft(NewLine)

// `says` is all of its corrections in one. `last_move` is the turn of its last move in its own day.
data Drafted {
  id: LineId,
  source: Source,
  says: Correction,
  is_struck: Bool = false,
  last_move: Size? = none,
}

fn Drafted.is_submission(self) -> Bool { @source is :slip(_, 0) }

fn Drafted.day_on_slip(self) -> Date? {
  if @source is :slip(line, _) { line.handover.on } else { none }
}

// `order` settles the order within each day. A line of the slip that's given another day keeps its
// old place in it too, and so returns there if it's given its own day back.
type Layout { lines: Map<LineId, Drafted> = Map(), order: List<(LineId, Date)> = [] }

fn Layout.new(saved: Slip) -> Layout {
  var layout = Layout {}
  for place, line in saved.lines() {
    layout.append(:entry(line.entry + 1), :slip(line, place), line.handover.on)
  }

  layout
}

fn Layout.append(edit self, id: LineId, source: Source, on: Date) {
  @lines[id] = Drafted { id, source, says: Correction { on } }
  @order.push((id, on))
}

// A touch of a line that has gone does nothing. One that's struck out loses its corrections.
fn Layout.play(edit self, saved: Slip, touch: Touch, turn: Size) {
  id = touch.line
  if touch.act is :add(new) {
    if id is :entry(_) or @lines.has(id) { fail calls.invalid("The draft already has that line.") }
    return @append(id, :draft(new), new.on)
  }

  var line = @lines.get(id) else return
  if line.is_struck { return }
  match touch.act {
    :add(_) => never
    :strike => {
      if line.day_on_slip() is some(on) { @correct(edit line, Correction { on }) }
      (line.says, line.is_struck) = (Correction { on: line.says.on }, true)
    }
    :correct(correction) => @correct(edit line, correction)
    :move_above(other) => @move(edit line, as_corrected(saved, other), :above, turn)
    :move_below(other) => @move(edit line, as_corrected(saved, other), :below, turn)
  }

  @lines[id] = line
}

fn Layout.correct(edit self, edit line: Drafted, correction: Correction) {
  (from, to) = (line.says.on, correction.on)
  if from != to {
    if from != line.day_on_slip() { @order.retain(slot => slot != (line.id, from)) }
    if to != line.day_on_slip() { @order.push((line.id, to)) }
  }

  line.says.on = to
  if correction.editor_id is some(id) { line.says.editor_id = id }
  if correction.decision is some(decision) { line.says.decision = decision }
}

type Side = above | below

// It does nothing if the other line isn't in the same day.
fn Layout.move(edit self, edit line: Drafted, other: LineId, side: Side, turn: Size) {
  if line.is_submission() or @lines.get(other)?.is_submission() == true {
    fail calls.invalid("Nothing goes above the submission.")
  }

  day = line.says.on
  if other == line.id or not @order.has((other, day)) { return }
  @order.retain(slot => slot != (line.id, day))
  others_place = @order.find((other, day)) else panic("it's still there")
  @order.insert(if side is :above { others_place } else { others_place + 1 }, (line.id, day))
  if day == line.day_on_slip() { line.last_move = turn }
}

// The number that a line has now, if someone has corrected it since the touch was made.
fn as_corrected(saved: Slip, id: LineId) -> LineId {
  :entry(first) = id else return id
  var number = first
  for position, entry in saved.entries {
    if entry.change is :corrected(earlier, _, _) and earlier + 1 == number { number = position + 1 }
  }

  :entry(number)
}

// An added line that's then struck out leaves nothing behind.
fn Layout.in_order(self) -> List<Drafted> {
  var lines = List<Drafted>()
  for (id, day) in @order {
    line = @lines[id]
    if line.says.on == day and not (line.is_struck and id is :added(_)) { lines.push(line) }
  }

  lines.sorted_by(line => (not line.is_submission(), line.says.on.day_number()))
}

// ## Which lines count as moved

// A line that stays on the slip, in its own day, with its place before and after.
data Shift { id: LineId, from: Size, to: Size, last_move: Size? }

fn have_crossed(one: Shift, other: Shift) -> Bool { (one.from < other.from) != (one.to < other.to) }

// Of two lines that have changed places, only one needs an entry. That's one that was moved, and if
// both were, the one that passed more lines, or else the one that was moved last.
fn moved_lines(lines: [Drafted]) -> Set<LineId> {
  var shifts = List<Shift>()
  for to, line in lines {
    if line.source is :slip(_, from) and line.says.on == line.day_on_slip() and not line.is_struck {
      shifts.push(Shift { id: line.id, from, to, last_move: line.last_move })
    }
  }

  var still = shifts.filter(shift => shift.last_move is none), moved = Set<LineId>()
  in_doubt = shifts
    .filter(shift => shift.last_move is not none)
    .map(shift => (shifts.count(other => have_crossed(shift, other)), shift))
  for (_, shift) in in_doubt.sorted_by(((passed, it)) => (passed, it.last_move else 0)) {
    if still.any(other => have_crossed(shift, other)) {
      moved.add(shift.id)
    } else {
      still.push(shift)
    }
  }

  moved
}

// ## The entries that it takes

// The lines of the finished slip. Each that has changed has the entry that `changes` would give it.
pub fn Draft.lines(self, saved: Slip) -> List<Line> {
  var lines = List<Line>(), next_entry = saved.entries.size + @rows.count(row => row.is_struck)
  for row in @rows {
    if row.is_struck { continue }
    if row.was is some(line) and not row.is_changed() {
      lines.push(line)
    } else {
      lines.push(Line { entry: next_entry, handover: row.handover })
      next_entry += 1
    }
  }

  lines
}

// One for each row that has changed. The strikings out come first. Each of the rest puts its line
// just below the row above it, which is by then where it belongs.
pub fn Draft.changes(self, saved: Slip) -> List<SetChange> {
  struck = @rows.filter(row => row.is_struck).filter_map(row => row.was?.entry)
  var changes = struck.map(entry => SetChange { change: :struck(entry), is_moved: false })
  var standing = saved.lines().map(line => line.entry).filter(entry => not struck.has(entry))
  var above: Size? = none
  for row in @rows {
    if row.is_struck { continue }
    replaced = row.was?.entry
    if not row.is_changed() {
      above = replaced
      continue
    }

    standing.retain(entry => entry != replaced)
    place = above.map(entry => (standing.find(entry) else panic("that line stands")) + 1) else 0
    position = saved.entries.size + changes.size
    standing.insert(place, position)
    above = position
    change: Change = match replaced {
      some(earlier) => :corrected(earlier, row.handover, place)
      none => :recorded(row.handover, place)
    }

    changes.push(SetChange { change, is_moved: row.is_moved })
  }

  changes
}
