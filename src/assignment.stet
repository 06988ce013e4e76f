// All that a reviewer may know of a manuscript. Their screens are given this in place of its slip,
// so none of them has anything to filter out.
part assignment_proofs

import ../share/typed { Title }
import ./handover { Handover, Seat, Step }
import ./parties
import ./route { OpenReview, Review }
import ./rules
import ./slip { Change, Entry, Line, Slip }

// Their real seat would count the reviewers before them, so here it's always the first.
pub const only_seat: Seat = 1

// The entries are numbered afresh too, with no gaps where the others were.
pub type Assignment {
  pub readonly title: Title,
  pub readonly is_sample: Bool,
  pub readonly entries: List<Entry>,
  pub readonly lines: List<Line>,
  pub readonly open_reviews: List<OpenReview>,
  pub readonly past_reviews: List<Review>,
}
  claim every entry in @entries { is_only_theirs(entry) }
  claim every line in @lines { line.handover.step.seat() == only_seat }

// It names no other seat, no author and no decision, has no place among the other lines, and isn't
// in a set.
spec fn is_only_theirs(entry: Entry) -> Bool {
  is_about_them = match entry.change {
    :recorded(handover, place) | :corrected(_, handover, place) =>
      handover.step.seat() == only_seat and place == 0
    :struck(_) => true
    :amended(_) => false
  }

  is_about_them and entry.set_start is none and if entry.by is :reviewer(seat) { seat == only_seat }
}

pub fn Assignment.new(saved: Slip, seat: Seat) -> Assignment {
  // It has every entry about their seat, whether or not that stands.
  claim result.entries.size == parties.positions_about(seat, saved.entries).size
  claim every index, position in parties.positions_about(seat, saved.entries) {
    (shown, entry) = (result.entries[index], saved.entries[position])
    shown.written_on == entry.written_on
      and shown.change.handover()?.on == entry.change.handover()?.on
      and shown.change.handover()?.step.kind() == entry.change.handover()?.step.kind()
  }

  claim every review in result.open_reviews { slip.has_out(saved, OpenReview { ..review, seat }) }

  own = parties.visible_entries(:reviewer(seat), saved)
  (open_reviews, past_reviews) = route.reviews_in(
    saved.lines()
      .filter(line => bears_on(line.handover.step, seat))
      .map(line => reseated(line.handover))
  )

  prove every review in open_reviews { slip.has_out(saved, OpenReview { ..review, seat }) } by {
    own_review_is_out(slip.lines_after(saved.entries), seat, review)
  }

  Assignment {
    title: saved.details().title,
    is_sample: saved.is_sample,
    entries: own.map(position => renumbered(saved.entries[position], own)),
    lines: saved.lines()
      .filter(line => line.handover.step.seat() == seat)
      .map(line => Line { entry: index_in(own, line.entry), handover: reseated(line.handover) }),
    open_reviews,
    past_reviews,
  }
}

// A decision or a withdrawal ends a review that's out, which is all that they learn of it.
fn bears_on(step: Step, seat: Seat) -> Bool {
  step.seat() == seat or step is :decided(_) | :withdrawn
}

fn index_in(own: [Size], position: Size) -> Size { own.count(other => other < position) }

// A line's place would count the lines above it, and a set would tell of other entries, so both are
// left out.
fn renumbered(entry: Entry, own: [Size]) -> Entry {
  change: Change = match entry.change {
    :recorded(handover, _) => :recorded(reseated(handover), 0)
    :corrected(earlier, handover, _) => :corrected(index_in(own, earlier), reseated(handover), 0)
    :struck(earlier) => :struck(index_in(own, earlier))
    :amended(_) => panic("a reviewer sees no amendment")
  }

  Entry {
    ..entry,
    change,
    by: if entry.by is :reviewer(_) { :reviewer(only_seat) } else { entry.by },
    set_start: none,
  }
}

fn reseated(handover: Handover) -> Handover {
  step: Step = match handover.step {
    :sent_for_review(_) => :sent_for_review(only_seat)
    :reported(_) => :reported(only_seat)
    :declined(_) => :declined(only_seat)
    :recalled(_) => :recalled(only_seat)
    else => handover.step
  }

  Handover { step, on: handover.on }
}
