// The tests behind `State.rules`, on rows that it has opened.
import time
import server/saved_state { Tx }
import ../share/limits
import ../share/roles { Role }
import ./conflicts
import ./parties
import ./slip { Entry, Slip }

// A slip only gains entries, and only a sample is ever removed.
pub fn keeps_history(earlier: Slip?, later: Slip?) -> Bool {
  old_slip = earlier else return true
  if later is some(new_slip) { new_slip.continues(old_slip) } else { old_slip.is_sample }
}

// Each new entry is signed by the person who is writing it, in the part that they write it in, and
// is one that they may write.
pub fn is_signed(earlier: Slip?, later: Slip, reviewer_ids: [Text], tx: Tx) -> Bool {
  old_slip = earlier else return is_fairly_opened(later, tx)
  party = parties.party_of(old_slip, reviewer_ids, tx.user_id, tx.role) else return false
  for position in old_slip.entries.size..later.entries.size {
    Entry { by, change, .. } = later.entries[position]
    so_far = later.before_entry(position)
    if by != parties.acting_as(party, reviewer_ids, so_far.step_of(change)) { return false }
    if not parties.may_make(party, reviewer_ids, so_far, change) { return false }
  }

  true
}

fn is_fairly_opened(opened: Slip, tx: Tx) -> Bool {
  is_office = tx.role >= Role.managing_editor.rank
  if opened.is_sample { return is_office }
  [entry] = opened.entries else return false
  if entry.by == :office(tx.user_id) { return is_office }
  entry.by == :author(tx.user_id)
    and opened.first_details.author_ids == [tx.user_id]
    and slip.is_timely(entry.change, entry.written_on)
}

// Each new entry has today's date. A rule can't know the journal's time zone, where the date may
// be a day to either side of the one in UTC, so the exact day is claimed in writing.stet.
pub fn is_dated(earlier: Slip?, later: Slip, now: Moment) -> Bool {
  if earlier is none and later.is_sample { return true }
  new_entries(earlier, later).all(entry => {
    time.days_between(entry.written_on, time.date(now)).abs() <= 1
  })
}

pub fn is_in_order(earlier: Slip?, later: Slip) -> Bool {
  for position in (earlier?.entries.size else 0)..later.entries.size {
    day = later.entries[position].written_on
    if later.entries[..position].any(above => above.written_on > day) { return false }
  }

  true
}

// A set is all that one write adds to a slip, so nothing can be added to it later. Its entries have
// one writer, one day and one reason.
pub fn saves_sets_whole(earlier: Slip?, later: Slip) -> Bool {
  added = new_entries(earlier, later)
  if added.all(entry => entry.set_start is none) { return true }
  (first, start) = (added[0], earlier?.entries.size else 0)
  added.size <= limits.max_changes and first.reason is not none and added.all(entry => {
    (entry.set_start, entry.by, entry.written_on, entry.reason)
      == (some(start), first.by, first.written_on, first.reason)
  })
}

fn new_entries(earlier: Slip?, later: Slip) -> List<Entry> {
  later.entries[min(earlier?.entries.size else 0, later.entries.size)..]
}

// A correction or a striking out is of a line that stood, so no entry is replaced twice. A
// correction is about the same reviewer, whose history would otherwise lose a line to another's.
pub fn replaces_fairly(earlier: Slip?, later: Slip) -> Bool {
  claim if result {
    every position in (earlier?.entries.size else 0)..later.entries.size {
      keeps_seat(later.entries, position)
    }
  }

  first = earlier?.entries.size else 0
  for position in first..later.entries.size {
    invariant every done in first..position { keeps_seat(later.entries, done) }

    change = later.entries[position].change
    replaced = change.replaces() else continue
    line = later.before_entry(position).lines().first_where(line => line.entry == replaced)
      else return false
    (said, says) = (line.handover.step, change.handover()?.step else continue)
    if says.kind() != said.kind() or says.seat() != said.seat() { return false }
  }

  true
}

pub spec fn keeps_seat(entries: [Entry], position: Int) -> Bool {
  change = entries[position].change
  replaced = change.replaces() else return true
  replaced < position
    and entries[replaced].change.handover() is some(said)
    and if change.handover() is some(says) { says.step.seat() == said.step.seat() }
}

// No line sends the paper to whoever was then its editor, unless it did before the write. This is
// worked out apart from conflicts.stet, so that a mistake there is caught here.
pub fn keeps_editor_apart(earlier: Slip, later: Slip, reviewer_ids: [Text]) -> Bool {
  already = entries_sent_to_editor(earlier, reviewer_ids)
  entries_sent_to_editor(later, reviewer_ids).all(entry => already.has(entry))
}

fn entries_sent_to_editor(saved: Slip, reviewer_ids: [Text]) -> List<Size> {
  var editor_id: Text? = none, entries = List<Size>()
  for line in saved.lines() {
    match line.handover.step {
      :assigned(id) => editor_id = id
      :sent_for_review(seat) if editor_id is some(id) and reviewer_ids.get(seat - 1) == id =>
        entries.push(line.entry)
      else => {}
    }
  }

  entries
}

pub fn is_impartial(found: Slip?, reviewer_ids: List<Text>?) -> Bool {
  saved = found else return true
  conflicts.line_giving_a_part(saved, reviewer_ids else [], saved.all_author_ids()) is none
}

// Each seat on the slip is someone's, and each reviewer has one seat, with an entry about it. No
// list of reviewers is left without its slip.
pub fn seats_match(found: Slip?, listed: List<Text>?) -> Bool {
  saved = found else return listed is none
  reviewer_ids = listed else []
  seats = Set.of(saved.entries.filter_map(entry => entry.change.handover()?.step.seat()))
  seats.size == reviewer_ids.size
    and seats.all(seat => seat <= reviewer_ids.size)
    and Set.of(reviewer_ids).size == reviewer_ids.size
}

pub fn keeps_reviewers(earlier: [Text], later: [Text]) -> Bool {
  later.size >= earlier.size and later[..earlier.size] == earlier
}
