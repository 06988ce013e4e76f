// A manuscript's routing slip. All that's saved is a list of entries, in the order that they were
// written down. The lines that stand today, or stood on any earlier day, are worked out from those.
import time { Date, days_between }
import ../share/custody { Desk }
import ../share/reasons { Reason }
import ../share/typed { CoAuthors, Title }
import ./handover { Handover, Seat, Step }
import ./repeats
import ./route { Misfit, OpenReview, Route }

pub data Details { title: Title, author_ids: List<Text>, co_authors: CoAuthors = "" }

// Someone's part in one manuscript.
pub type Party = office(id: Text) | editor(id: Text) | author(id: Text) | reviewer(Seat)

// `place` is the new line's position among those that stood when it was written, which settles the
// order of handovers on the same day. `replaces` is the position of an earlier entry.
pub type Change =
  | recorded(handover: Handover, place: Size)
  | corrected(replaces: Size, handover: Handover, place: Size)
  | struck(replaces: Size)
  | amended(Details)

pub fn Change.handover(self) -> Handover? {
  match self {
    :recorded(handover, _) | :corrected(_, handover, _) => handover
    else => none
  }
}

pub fn Change.replaces(self) -> Size? {
  match self {
    :corrected(earlier, _, _) | :struck(earlier) => earlier
    else => none
  }
}

pub fn Change.details(self) -> Details? {
  if self is :amended(details) { details } else { none }
}

// Entries that were saved together have the position of the first of them as their `set_start`.
// `is_moved` marks a correction that gave its line another place in the same day.
pub data Entry {
  change: Change,
  by: Party,
  written_on: Date,
  reason: Reason? = none,
  set_start: Size? = none,
  is_moved: Bool = false,
} where is_in_the_past(change, written_on) and (reason is not none or is_timely(change, written_on))

fn is_in_the_past(change: Change, today: Date) -> Bool {
  (change.handover()?.on else today) <= today
}

// Whether a change needs no reason.
pub fn is_timely(change: Change, today: Date) -> Bool {
  change is :recorded(handover, _) and handover.on == today
}

// One of a set's changes, before it's written as an entry.
pub data SetChange { change: Change, is_moved: Bool }

pub data Slip { first_details: Details, entries: List<Entry>, is_sample: Bool = false }

// A handover that stands, and the position of the entry that last wrote it.
pub data Line { entry: Size, handover: Handover }

// The lines that stand, in the order that they happened.
pub fn Slip.lines(self) -> List<Line> {
  claim identical(result, lines_after(@entries))

  var lines = List<Line>()
  for position, entry in @entries {
    invariant identical(lines, lines_after(@entries[..position]))

    if entry.change.replaces() is some(earlier) { lines.retain(line => line.entry != earlier) }
    if entry.change is :recorded(handover, place) | :corrected(_, handover, place) {
      lines.insert(place, Line { entry: position, handover })
    }
  }

  lines
}

// The same, one entry at a time, for proofs.
pub spec fn lines_after(entries: [Entry]) -> [Line] {
  claim every line in result {
    line.entry < entries.size and entries[line.entry].change.handover() == line.handover
  }

  // No later entry has struck it out or corrected it.
  claim every line in result {
    every later in line.entry + 1..entries.size { entries[later].change.replaces() != line.entry }
  }

  change = entries.last()?.change else return []
  position = entries.size - 1
  kept = lines_after(entries[..position]).filter(line => line.entry != change.replaces())
  if change is not :recorded(handover, place) | :corrected(_, handover, place) { return kept }
  at = min(place, kept.size)
  kept[..at] + [Line { entry: position, handover }] + kept[at..]
}

pub fn Slip.route(self) -> Route {
  claim result.submitted_on == lines_after(@entries).first()?.handover.on
  claim every today: Date { result.age(today) == age_on(today, self) }
  claim every review: OpenReview { result.open_reviews.has(review) == has_out(self, review) }

  sensible_route_of(@handovers())
}

// A line that stands sent it, and no line below that ends it.
pub spec fn has_out(saved: Slip, review: OpenReview) -> Bool {
  route.is_still_out(review, lines_after(saved.entries).map(line => line.handover))
}

// A manuscript's age, from nothing but its first and last lines. It stops if the last closes it.
pub spec fn age_on(today: Date, saved: Slip) -> Int {
  lines = lines_after(saved.entries)
  (some(first), some(last)) = (lines.first()?.handover, lines.last()?.handover) else return 0
  if route.closes(last.step) { return days_between(first.on, last.on) }
  max(days_between(first.on, last.on), days_between(first.on, today))
}

// The desk that each line left the manuscript on.
pub fn Slip.desks(self) -> List<Desk?> {
  claim result.size == lines_after(@entries).size
  claim every index, line in lines_after(@entries) {
    (result[index] is none) == (index == result.size - 1 and route.closes(line.handover.step))
  }

  handovers = @handovers()
  List.filled_by(handovers.size, index => sensible_route_of(handovers[..index + 1]).stage.desk)
}

pub fn Slip.makes_sense(self) -> Bool {
  _ = route_of(@handovers()) catch _ { return false }
  true
}

fn Slip.handovers(self, without: Size? = none) -> List<Handover> {
  claim if without is none {
    identical(result, lines_after(@entries).map(line => line.handover))
  }

  @lines().filter(line => line.entry != without).map(line => copy line.handover)
}

fn route_of(handovers: [Handover]) -> Route {
  Route.of(handovers.first() else panic("a slip keeps its first line"), handovers[1..])
}

fn sensible_route_of(handovers: [Handover]) -> Route {
  route_of(handovers) catch _ { panic("State.rules saves no slip that doesn't make sense") }
}

// The editor that the manuscript had at the point where a change puts its line.
pub fn Slip.editor_at(self, change: Change) -> Text? {
  if change is not :recorded(_, place) | :corrected(_, _, place) { return none }
  earlier = @handovers(without: change.replaces())[..place]
  earlier.filter_map(handover => handover.step.editor_id()).last()
}

// What the line says that a change writes or strikes out.
pub fn Slip.step_of(self, change: Change) -> Step? {
  subject = if change is :struck(earlier) { (try @entries.get(earlier)).change } else { change }
  subject.handover()?.step
}

// The reviewer whose line the last of these entries wrote or struck out, if any.
pub fn last_entrys_seat(entries: [Entry]) -> Seat? {
  change = (try entries.last()).change
  subject = if change is :struck(earlier) { (try entries.get(earlier)).change } else { change }
  subject.handover()?.step.seat()
}

// Whether this entry is about a review, or was saved together with one that is.
pub fn comes_with_a_review(entries: [Entry], position: Size) -> Bool {
  require position < entries.size
  claim never panics
  claim result == any other in 0..entries.size {
    (other == position or are_in_one_set(entries[other], entries[position]))
      and last_entrys_seat(entries[..other + 1]) is not none
  }

  start =
    entries[position].set_start else return last_entrys_seat(entries[..position + 1]) is not none
  for other, entry in entries {
    if entry.set_start == start and last_entrys_seat(entries[..other + 1]) is not none {
      return true
    }
  }

  false
}

spec fn are_in_one_set(one: Entry, another: Entry) -> Bool {
  one.set_start is not none and one.set_start == another.set_start
}

// ## The title and the authors

// Every version of them, from the first to the one that stands.
pub fn Slip.all_details(self) -> List<Details> {
  var all: List<Details> = [@first_details]
  all.extend(@entries.filter_map(entry => entry.change.details()))
  all
}

pub fn Slip.details(self) -> Details { @all_details().last() else never }

pub fn Slip.has_listed_as_author(self, id: Str) -> Bool {
  claim if @details().author_ids.has(id) { result }

  @all_details().any(details => details.author_ids.has(id))
}

// Everyone who has ever been listed, perhaps more than once.
pub fn Slip.all_author_ids(self) -> List<Text> {
  claim every id: Text { result.has(id) == @has_listed_as_author(id) }

  @all_details().flat_map(details => details.author_ids)
}

// The account that submitted it, and the day on which that was written down. It's none if the
// office entered it. No later entry changes this.
pub fn Slip.submission(self) -> (Text, Date)? {
  first = try @entries.first()
  if first.by is :author(id) and not @is_sample { (id, first.written_on) } else { none }
}

// ## Earlier days

// The slip as it read at the end of a day, or none if it hadn't been opened.
pub fn Slip.as_of(self, day: Date) -> Slip? {
  written = @entries.find_where(entry => entry.written_on > day) else @entries.size
  if written == 0 { none } else { @before_entry(written) }
}

pub fn Slip.before_entry(self, position: Size) -> Slip {
  Slip { first_details: @first_details, entries: @entries[..position], is_sample: @is_sample }
}

// Whether this is an earlier slip with nothing done to it but the adding of entries.
pub fn Slip.continues(self, earlier: Slip) -> Bool {
  @first_details == earlier.first_details
    and @is_sample == earlier.is_sample
    and @entries.size >= earlier.entries.size
    and @entries[..earlier.entries.size] == earlier.entries
}

// Nothing that's written after a day changes what the slip said on it.
pub proof fn the_past_is_fixed(earlier: Slip, later: Slip, day: Date) {
  require later.continues(earlier)
  require every i in earlier.entries.size..later.entries.size { later.entries[i].written_on > day }
  claim later.as_of(day) == earlier.as_of(day)
}

// Whatever is written later, no day's slip has only some of the entries that one write added.
pub proof fn no_day_splits_a_set(
  before: Slip,
  after: Slip,
  later: Slip,
  saved_on: Date,
  day: Date,
) {
  require after.continues(before) and later.continues(after)
  require every i in before.entries.size..after.entries.size {
    after.entries[i].written_on == saved_on
  }

  claim if later.as_of(day) is some(shown) {
    shown.entries.size <= before.entries.size or shown.entries.size >= after.entries.size
  }
}

// ## Preparing a change
// Each of these fails with a Misfit if the slip would then make no sense.

pub fn Slip.recording(self, handover: Handover) -> Change {
  :recorded(handover, place_for(handover, @handovers(), preferred: none))
}

pub fn Slip.correcting(self, entry: Size, handover: Handover) -> Change {
  old_place = @lines().find_where(line => line.entry == entry)
  :corrected(entry, handover, place_for(handover, @handovers(without: entry), old_place))
}

// The first line can't be struck out, since every slip starts with a submission.
pub fn Slip.striking(self, entry: Size) -> Change {
  first = @lines()[0]
  if first.entry == entry { fail Misfit { handover: first.handover, stage: :checking } }
  _ = route_of(@handovers(without: entry))
  :struck(entry)
}

// A handover goes as late in its day as it can. That isn't always last: a report may be written
// down after the decision that it led to, on the same day. A corrected line first tries its old
// place, which is `preferred`.
fn place_for(handover: Handover, others: [Handover], preferred: Size?) -> Size {
  if preferred is some(place) and fits_at(place, handover, others) { return place }
  earliest = others.count(other => other.on < handover.on)
  latest = others.count(other => other.on <= handover.on)
  for place in reverse earliest..=latest {
    if fits_at(place, handover, others) { return place }

    // Any higher, a repeat could only fit as a handover that never happened.
    if repeats.is_beside_its_original(place, handover, others) { break }
  }

  _ = route_of(inserted(latest, handover, others))  // This fails, and says what doesn't fit.
  latest
}

fn fits_at(place: Size, handover: Handover, others: [Handover]) -> Bool {
  _ = route_of(inserted(place, handover, others)) catch _ { return false }
  true
}

fn inserted(place: Size, handover: Handover, others: [Handover]) -> List<Handover> {
  var all: List<Handover> = copy others
  all.insert(place, handover)
  all
}
