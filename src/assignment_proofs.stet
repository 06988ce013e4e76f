// Proofs of what can, and can't, change a reviewer's Assignment.
part of assignment

// Nothing that's recorded, corrected or struck out about the other reviews makes any difference.
pub proof fn other_reviews_change_nothing(earlier: Slip, later: Slip, seat: Seat) {
  require adds_only_other_reviews(earlier, later, seat)

  claim if Assignment(earlier, seat) returns was and Assignment(later, seat) returns now {
    identical(now, was)
  }

  lines_stay(earlier.entries, later.entries, step => step.seat() == seat)
  lines_stay(earlier.entries, later.entries, step => bears_on(step, seat))
  other_reviews_add_no_entry(earlier, later, seat)
  details_stay(earlier.entries, later.entries)
  prove identical(later.all_details(), earlier.all_details())
}

pub proof fn other_reviews_add_no_entry(earlier: Slip, later: Slip, seat: Seat) {
  require adds_only_other_reviews(earlier, later, seat)

  claim identical(
    parties.positions_about(seat, later.entries),
    parties.positions_about(seat, earlier.entries),
  )

  positions_stay(earlier.entries, later.entries, seat)
}

// A reviewer's entries and lines only change when an entry is added that they can see.
pub proof fn lines_need_an_entry(earlier: Slip, later: Slip, seat: Seat) {
  require later.continues(earlier)
  require every position in earlier.entries.size..later.entries.size {
    rules.keeps_seat(later.entries, position)
  }

  claim if Assignment(earlier, seat) returns was and Assignment(later, seat) returns now {
    now.entries.size > was.entries.size
      or (identical(now.entries, was.entries) and identical(now.lines, was.lines))
  }

  positions_grow(earlier.entries, later.entries, seat)
  if parties.positions_about(seat, later.entries).size
      == parties.positions_about(seat, earlier.entries).size {
    positions_stay(earlier.entries, later.entries, seat)
    lines_stay(earlier.entries, later.entries, step => step.seat() == seat)
  }
}

// A review that's out by a reviewer's own lines is out by all of them.
proof fn own_review_is_out(lines: [Line], seat: Seat, review: OpenReview) {
  claim if route.is_still_out(
    review,
    lines.filter(line => bears_on(line.handover.step, seat)).map(line => reseated(line.handover)),
  ) {
    review.seat == only_seat
      and route.is_still_out(OpenReview { ..review, seat }, lines.map(line => line.handover))
  }

  if lines.size > 0 { own_review_is_out(lines[..lines.size - 1], seat, review) }
}

pub spec fn adds_only_other_reviews(earlier: Slip, later: Slip, seat: Seat) -> Bool {
  later.continues(earlier) and every position in earlier.entries.size..later.entries.size {
    later.entries[position].change is not :amended(_)
      and touches_only(
        later.entries,
        position,
        step => step.seat() is some(other) and other != seat,
      )
  }
}

// Whether the line that an entry writes, and the one that it replaces, are both of some sort.
spec fn touches_only(entries: [Entry], position: Int, is_of_sort: fn(Step) -> Bool) -> Bool {
  change = entries[position].change
  (if change.handover() is some(written) { is_of_sort(written.step) })
    and if change.replaces() is some(replaced) {
      replaced < position
        and if entries[replaced].change.handover() is some(gone) { is_of_sort(gone.step) }
    }
}

// The lines of one sort stay as they were, and in their order, while only others are touched.
proof fn lines_stay(earlier: [Entry], later: [Entry], is_kept: fn(Step) -> Bool) {
  require earlier.size <= later.size and identical(later[..earlier.size], earlier)
  require every position in earlier.size..later.size {
    touches_only(later, position, step => not is_kept(step))
  }

  claim identical(
    slip.lines_after(later).filter(line => is_kept(line.handover.step)),
    slip.lines_after(earlier).filter(line => is_kept(line.handover.step)),
  )

  if later.size > earlier.size {
    lines_stay(earlier, later[..later.size - 1], is_kept)
    one_entry_keeps_lines(later, is_kept)
  }
}

proof fn one_entry_keeps_lines(entries: [Entry], is_kept: fn(Step) -> Bool) {
  require entries.size > 0 and touches_only(entries, entries.size - 1, step => not is_kept(step))

  claim identical(
    slip.lines_after(entries).filter(line => is_kept(line.handover.step)),
    slip.lines_after(entries[..entries.size - 1]).filter(line => is_kept(line.handover.step)),
  )

  spec change = entries[entries.size - 1].change
  spec before = slip.lines_after(entries[..entries.size - 1])
  spec kept = before.filter(line => line.entry != change.replaces())
  filter_absorbs(
    before,
    line => line.entry != change.replaces(),
    line => is_kept(line.handover.step),
  )
  if change is :recorded(handover, place) | :corrected(_, handover, place) {
    spec line = Line { entry: entries.size - 1, handover }
    filter_skips(kept, min(place, kept.size), line, other => is_kept(other.handover.step))
  }
}

proof fn filter_absorbs(lines: [Line], wide: fn(Line) -> Bool, narrow: fn(Line) -> Bool) {
  require every line in lines {
    if narrow(line) { wide(line) }
  }

  claim identical(lines.filter(wide).filter(narrow), lines.filter(narrow))
}

proof fn filter_skips(lines: [Line], at: Int, added: Line, is_kept: fn(Line) -> Bool) {
  require 0 <= at <= lines.size and not is_kept(added)

  claim identical((lines[..at] + [added] + lines[at..]).filter(is_kept), lines.filter(is_kept))

  filter_join(lines[..at], lines[at..], is_kept)
  filter_join(lines[..at] + [added], lines[at..], is_kept)
  filter_join(lines[..at], [added], is_kept)
}

proof fn positions_stay(earlier: [Entry], later: [Entry], seat: Seat) {
  require earlier.size <= later.size and identical(later[..earlier.size], earlier)
  require every position in earlier.size..later.size {
    touches_only(later, position, step => step.seat() != seat)
  }

  claim identical(parties.positions_about(seat, later), parties.positions_about(seat, earlier))

  if later.size > earlier.size { positions_stay(earlier, later[..later.size - 1], seat) }
}

proof fn positions_grow(earlier: [Entry], later: [Entry], seat: Seat) {
  require earlier.size <= later.size and identical(later[..earlier.size], earlier)
  require every position in earlier.size..later.size { rules.keeps_seat(later, position) }

  claim parties.positions_about(seat, later).size >= parties.positions_about(seat, earlier).size
  claim if parties.positions_about(seat, later).size
      == parties.positions_about(seat, earlier).size {
    every position in earlier.size..later.size {
      touches_only(later, position, step => step.seat() != seat)
    }
  }

  if later.size > earlier.size { positions_grow(earlier, later[..later.size - 1], seat) }
}

proof fn details_stay(earlier: [Entry], later: [Entry]) {
  require earlier.size <= later.size and identical(later[..earlier.size], earlier)
  require every position in earlier.size..later.size { later[position].change is not :amended(_) }

  claim identical(
    later.filter_map(entry => entry.change.details()),
    earlier.filter_map(entry => entry.change.details()),
  )

  if later.size > earlier.size { details_stay(earlier, later[..later.size - 1]) }
}
