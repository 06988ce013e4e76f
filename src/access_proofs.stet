// When two registers give someone the same Dossier, and the same reviews to count. anonymity.stet
// goes on from here to the replies.
part of access

pub spec fn opens_alike(
  db: State,
  other: State,
  user: User,
  number: Text,
  past_day: Date?,
  is_authors_copy: Bool,
) -> Bool {
  if find_original(db, user, number) returns here
      and find_original(other, user, number) returns there {
    (here is none) == (there is none)
      and if here is some(one) and there is some(another) {
        if dossier_from(one, db.notes, past_day, is_authors_copy) returns first
            and dossier_from(another, other.notes, past_day, is_authors_copy) returns second {
          identical(first, second)
        }
      }
  }
}

pub proof fn lists_alike(db: State, other: State, user: User, past_day: Date?) {
  require identical(db.slips.all().keys(), other.slips.all().keys())
  require every number: Text { opens_alike(db, other, user, number, past_day, false) }

  claim if all_dossiers(db, user, past_day) returns here
      and all_dossiers(other, user, past_day) returns there {
    identical(here, there)
  }

  if all_dossiers(db, user, past_day) returns here
      and all_dossiers(other, user, past_day) returns there {
    spec numbers = db.slips.all().keys()
    prove identical(
      here,
      numbers.map(number => listed(db, user, number, past_day)).filter_map(it => it),
    )
    prove identical(
      there,
      numbers.map(number => listed(other, user, number, past_day)).filter_map(it => it),
    )
    prove every number in numbers { listed(db, user, number, past_day) returns _ }
    prove every number in numbers { listed(other, user, number, past_day) returns _ }
    prove every number in numbers {
      identical(listed(db, user, number, past_day), listed(other, user, number, past_day))
    } by {
      prove opens_alike(db, other, user, number, past_day, false)
    }

    map_same(
      numbers,
      number => listed(db, user, number, past_day),
      number => listed(other, user, number, past_day),
    )
  }
}

pub spec fn have_same_rows(db: State, other: State, number: Text) -> Bool {
  identical(db.slips.row(number), other.slips.row(number))
    and identical(db.reviewers.row(number), other.reviewers.row(number))
    and every position: Int {
      identical(db.notes.row((number, position)), other.notes.row((number, position)))
    }
}

pub proof fn same_rows_open_alike(
  db: State,
  other: State,
  user: User,
  number: Text,
  past_day: Date?,
  is_authors_copy: Bool,
) {
  require db.sample_loads == other.sample_loads and have_same_rows(db, other, number)

  claim opens_alike(db, other, user, number, past_day, is_authors_copy)
}

// ## Authors

// They've been listed as its author. It says nothing of the list of reviewers, or of anyone else's
// notes, so those may differ in any way.
pub spec fn are_alike_for_author(db: State, other: State, number: Text, id: Text) -> Bool {
  state.saved_slip(db, number) is some(one)
    and state.saved_slip(other, number) is some(another)
    and one.has_listed_as_author(id)
    and differ_only_in_signatures(one, another)
    and every position in 0..one.entries.size {
      if one.entries[position].by == :author(id) {
        identical(db.notes.row((number, position)), other.notes.row((number, position)))
      }
    }
}

// An entry about a review, or any of a set that has one, may have been written by a different
// managing editor.
spec fn differ_only_in_signatures(one: Slip, another: Slip) -> Bool {
  identical(one.first_details, another.first_details)
    and one.is_sample == another.is_sample
    and one.entries.size == another.entries.size
    and every position in 0..one.entries.size {
      (entry, twin) = (one.entries[position], another.entries[position])
      identical(entry, twin)
        or (entry.by is :office(_)
          and twin.by is :office(_)
          and identical(twin, Entry { ..entry, by: twin.by })
          and slip.comes_with_a_review(one.entries, position))
    }
}

pub proof fn author_opens_alike(
  db: State,
  other: State,
  user: User,
  number: Text,
  past_day: Date?,
  is_authors_copy: Bool,
) {
  require db.sample_loads == other.sample_loads
  require are_alike_for_author(db, other, number, user.id)

  claim opens_alike(db, other, user, number, past_day, is_authors_copy)

  if state.saved_slip(db, number) is some(one)
      and state.saved_slip(other, number) is some(another) {
    same_authors(one, another)
    prove every position in 0..one.entries.size {
      identical(unsigned_entry(one.entries, position), unsigned_entry(another.entries, position))
    } by {
      same_reviews(one.entries, another.entries, position)
    }
  }

  if find_original(db, user, number) returns some(here)
      and find_original(other, user, number) returns some(there) {
    prove here.party == :author(user.id) and there.party == here.party
    if here.unsigned() returns first and there.unsigned() returns second {
      prove identical(first.slip.entries, second.slip.entries)
      prove identical(first, second)
      if first.as_of(past_day) returns some(then) {
        prove every position: Size {
          identical(note(db.notes, then, position), note(other.notes, then, position))
        }

        same_notes_same_dossier(then, db.notes, other.notes)
      }
    }
  }
}

proof fn same_reviews(one: [Entry], another: [Entry], position: Size) {
  require one.size == another.size and position < one.size
  require every at in 0..one.size {
    identical(one[at].change, another[at].change) and one[at].set_start == another[at].set_start
  }

  claim slip.comes_with_a_review(one, position) == slip.comes_with_a_review(another, position)

  prove every at in 0..one.size {
    slip.last_entrys_seat(one[..at + 1]) == slip.last_entrys_seat(another[..at + 1])
  }
}

proof fn same_notes_same_dossier(opened: Original, one: Notes, another: Notes) {
  require every position: Size {
    identical(note(one, opened, position), note(another, opened, position))
  }

  claim if Dossier(opened, one) returns first and Dossier(opened, another) returns second {
    identical(first, second)
  }
}

pub proof fn same_authors(one: Slip, another: Slip) {
  require differ_only_in_signatures(one, another)

  claim identical(one.all_details(), another.all_details())

  same_details(one.entries, another.entries)
}

proof fn same_details(one: [Entry], another: [Entry]) {
  require one.size == another.size
  require every position in 0..one.size {
    identical(one[position].change, another[position].change)
  }

  claim identical(
    one.filter_map(entry => entry.change.details()),
    another.filter_map(entry => entry.change.details()),
  )

  if one.size > 0 { same_details(one[..one.size - 1], another[..one.size - 1]) }
}

// ## Reviewers

// They have the same seat in both, and the second slip has more entries about the other reviews.
pub spec fn are_alike_for_reviewer(db: State, other: State, number: Text, user: User) -> Bool {
  find_original(db, user, number) is some(one)
    and find_original(other, user, number) is some(another)
    and one.party is :reviewer(seat)
    and another.party == one.party
    and assignment.adds_only_other_reviews(one.slip, another.slip, seat)
    and every position in 0..one.slip.entries.size {
      if one.slip.entries[position].by == one.party {
        identical(db.notes.row((number, position)), other.notes.row((number, position)))
      }
    }
}

pub proof fn reviewer_opens_alike(
  db: State,
  other: State,
  user: User,
  number: Text,
  past_day: Date?,
  is_authors_copy: Bool,
) {
  require db.sample_loads == other.sample_loads
  require are_alike_for_reviewer(db, other, number, user)

  claim opens_alike(db, other, user, number, past_day, is_authors_copy)

  if find_original(db, user, number) returns some(one)
      and find_original(other, user, number) returns some(another)
      and one.party is :reviewer(seat) {
    prove are_same_assignment(one, db.notes, another, other.notes, seat)
    if one.as_of(past_day) returns here and another.as_of(past_day) returns there {
      same_assignment_then(one, db.notes, another, other.notes, seat, past_day)
      if here is some(first) and there is some(second) {
        same_assignment_same_dossier(first, db.notes, second, other.notes, seat)
      }
    }
  }
}

spec fn are_same_assignment(
  one: Original,
  notes: Notes,
  another: Original,
  other_notes: Notes,
  seat: Seat,
) -> Bool {
  one.party == :reviewer(seat)
    and another.party == one.party
    and (another.number, another.sample_load, another.is_copy)
      == (one.number, one.sample_load, one.is_copy)
    and assignment.adds_only_other_reviews(one.slip, another.slip, seat)
    and every position in 0..one.slip.entries.size {
      if one.slip.entries[position].by == one.party {
        identical(notes.row((one.number, position)), other_notes.row((one.number, position)))
      }
    }
}

proof fn same_assignment_then(
  one: Original,
  notes: Notes,
  another: Original,
  other_notes: Notes,
  seat: Seat,
  past_day: Date?,
) {
  require are_same_assignment(one, notes, another, other_notes, seat)

  claim if one.as_of(past_day) returns here and another.as_of(past_day) returns there {
    (here is none) == (there is none)
      and if here is some(first) and there is some(second) {
        are_same_assignment(first, notes, second, other_notes, seat)
      }
  }

  if past_day is some(day)
      and one.slip.as_of(day) returns here
      and another.slip.as_of(day) returns there {
    if there is some(second) {
      if here is some(first) {
        prove second.continues(first)
        prove first.entries.size == second.entries.size
          or first.entries.size == one.slip.entries.size
        prove assignment.adds_only_other_reviews(first, second, seat)
        assignment.other_reviews_add_no_entry(first, second, seat)
      } else {
        prove one.slip.entries.is_empty()
        prove assignment.adds_only_other_reviews(one.slip, second, seat)
        assignment.other_reviews_add_no_entry(one.slip, second, seat)
      }
    } else {
      prove here is none
    }
  }
}

proof fn same_assignment_same_dossier(
  one: Original,
  notes: Notes,
  another: Original,
  other_notes: Notes,
  seat: Seat,
) {
  require are_same_assignment(one, notes, another, other_notes, seat)

  claim if Dossier(one, notes) returns first and Dossier(another, other_notes) returns second {
    identical(first, second)
  }

  assignment.other_reviews_change_nothing(one.slip, another.slip, seat)
  assignment.other_reviews_add_no_entry(one.slip, another.slip, seat)
  spec own = parties.positions_about(seat, one.slip.entries)
  prove every position in own {
    identical(note(notes, one, position), note(other_notes, another, position))
  }

  map_same(
    own,
    position => note(notes, one, position),
    position => note(other_notes, another, position),
  )
}

// ## How busy people are

pub spec fn counts_alike(
  db: State,
  other: State,
  user: User,
  number: Text,
  is_for_sample: Bool,
) -> Bool {
  if reviews_to_count(db, user, number, is_for_sample) returns here
      and reviews_to_count(other, user, number, is_for_sample) returns there {
    identical(here, there)
  }
}

pub spec fn all_count_alike(db: State, other: State, user: User, is_for_sample: Bool) -> Bool {
  if all_to_count(db, user, is_for_sample) returns here
      and all_to_count(other, user, is_for_sample) returns there {
    identical(here, there)
  }
}

pub proof fn totals_alike(db: State, other: State, user: User, is_for_sample: Bool) {
  require identical(db.slips.all().keys(), other.slips.all().keys())
  require every number: Text { counts_alike(db, other, user, number, is_for_sample) }

  claim all_count_alike(db, other, user, is_for_sample)

  if all_to_count(db, user, is_for_sample) returns here
      and all_to_count(other, user, is_for_sample) returns there {
    spec numbers = db.slips.all().keys()
    prove identical(
      here,
      numbers.map(number => reviews_to_count(db, user, number, is_for_sample)).flat_map(it => it),
    )
    prove identical(
      there,
      numbers
        .map(number => reviews_to_count(other, user, number, is_for_sample))
        .flat_map(it => it),
    )
    prove every number in numbers { reviews_to_count(db, user, number, is_for_sample) returns _ }
    prove every number in numbers {
      reviews_to_count(other, user, number, is_for_sample) returns _
    }

    prove every number in numbers {
      identical(
        reviews_to_count(db, user, number, is_for_sample),
        reviews_to_count(other, user, number, is_for_sample),
      )
    } by {
      prove counts_alike(db, other, user, number, is_for_sample)
    }

    map_same(
      numbers,
      number => reviews_to_count(db, user, number, is_for_sample),
      number => reviews_to_count(other, user, number, is_for_sample),
    )
  }
}

pub proof fn same_rows_count_alike(
  db: State,
  other: State,
  user: User,
  number: Text,
  is_for_sample: Bool,
) {
  require have_same_rows(db, other, number)

  claim counts_alike(db, other, user, number, is_for_sample)
}

pub proof fn author_counts_alike(
  db: State,
  other: State,
  user: User,
  number: Text,
  is_for_sample: Bool,
) {
  require are_alike_for_author(db, other, number, user.id)

  claim counts_alike(db, other, user, number, is_for_sample)

  if state.saved_slip(db, number) is some(one)
      and state.saved_slip(other, number) is some(another) {
    same_authors(one, another)
  }
}

pub proof fn reviewer_counts_alike(
  db: State,
  other: State,
  user: User,
  number: Text,
  is_for_sample: Bool,
) {
  require are_alike_for_reviewer(db, other, number, user)

  claim counts_alike(db, other, user, number, is_for_sample)

  if find_original(db, user, number) returns some(one)
      and find_original(other, user, number) returns some(another)
      and one.party is :reviewer(seat) {
    assignment.other_reviews_change_nothing(one.slip, another.slip, seat)
  }
}
