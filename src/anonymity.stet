// Proofs that reviewers stay anonymous. Nothing calls them. Each puts the same question to two
// registers that differ only in a secret.
import time { Date }
import server/backend { Now, ServerZone, User }
import server/members { Member }
import ./access
import ./calendar
import ./draft { Touch }
import ./draft_sheet { DraftSheet }
import ./months { Report }
import ./register { FoundSlip, Register }
import ./roster
import ./sets
import ./state { State }
import ./workload { Workload }

// Every query that shows or counts manuscripts. The page's search reads nothing but the list.
pub type Question =
  | slip(number: Text, as_of: Date?, is_authors_copy: Bool)
  | list(as_of: Date?)
  | report(year: time.Year?)
  | draft(number: Text, touches: List<Touch>, accounts: List<Member>)
  | workloads(is_for_sample: Bool, ids: List<Text>)

type Reply =
  | slip(FoundSlip)
  | list(Register)
  | report(Report)
  | draft(DraftSheet)
  | workloads(List<Workload>)

type Outcome<E> = replied(Reply) | refused(E)

fn ask(db: State, user: User, now: Now, zone: ServerZone, question: Question) -> Reply {
  match question {
    :slip(number, as_of, is_authors_copy) =>
      :slip(register.slip(user, db, now, zone, number, as_of, is_authors_copy))
    :list(as_of) => :list(register.list(user, db, now, zone, as_of))
    :report(year) => :report(months.report(user, db, now, zone, year))
    :draft(number, touches, accounts) =>
      :draft(sets.preview_for(user, db, calendar.today(now, zone), number, touches, accounts))
    :workloads(is_for_sample, ids) =>
      :workloads(access.workloads(db, user, calendar.today(now, zone), is_for_sample, ids))
  }
}

fn outcome<E>(query: fn() -> Reply fails E) -> Outcome<E> {
  :replied(query() catch failure { return :refused(failure) })
}

// Whoever a paper's reviewers are, whatever anyone else typed in its notes, and whichever managing
// editor wrote about its reviews or saved a set with them, its author is sent exactly the same.
pub fn author_cannot_tell(
  db: State,
  other: State,
  number: Text,
  user: User,
  now: Now,
  zone: ServerZone,
  question: Question,
) -> ProofOnly<Bool> fails nothing {
  claim result
  proved require differ_only_in(number, db, other)
  proved require access.are_alike_for_author(db, other, number, user.id)

  prove every asked: Text, past_day: Date?, is_authors_copy: Bool {
    access.opens_alike(db, other, user, asked, past_day, is_authors_copy)
  } by {
    if asked == number {
      access.author_opens_alike(db, other, user, asked, past_day, is_authors_copy)
    } else {
      access.same_rows_open_alike(db, other, user, asked, past_day, is_authors_copy)
    }
  }

  prove every asked: Text, is_for_sample: Bool {
    access.counts_alike(db, other, user, asked, is_for_sample)
  } by {
    if asked == number {
      access.author_counts_alike(db, other, user, asked, is_for_sample)
    } else {
      access.same_rows_count_alike(db, other, user, asked, is_for_sample)
    }
  }

  gets_same_reply(db, other, user, now, zone, question)
}

// Whoever a real paper's reviewers are, and whichever members were invited or joined meanwhile, its
// author is given the same list of people.
pub fn author_cannot_tell_from_people(
  db: State,
  other: State,
  number: Text,
  user: User,
  accounts: [Member],
  other_accounts: [Member],
) -> ProofOnly<Bool> fails nothing {
  claim result
  proved require have_same_papers_but(number, db, other)
  proved require access.are_alike_for_author(db, other, number, user.id)
  proved require state.saved_slip(db, number)?.is_sample == false
  proved require roster.differ_only_in_newcomers(db, other, user, accounts, other_accounts)

  prove every asked: Text { access.opens_alike(db, other, user, asked, none, false) } by {
    if asked == number {
      access.author_opens_alike(db, other, user, asked, none, false)
    } else {
      access.same_rows_open_alike(db, other, user, asked, none, false)
    }
  }

  here = roster.listed_for(db, user, accounts)
  there = roster.listed_for(other, user, other_accounts)
  prove state.saved_slip(other, number) is some(another)
      and state.is_by_author(another, user.id) by {
    if state.saved_slip(db, number) is some(one)
        and state.saved_slip(other, number) is some(another) {
      access.same_authors(one, another)
    }
  }

  proof access.lists_alike(db, other, user, none)
  proof roster.newcomers_change_nothing(db, other, user, accounts, other_accounts)
  proof_only(here == there)
}

// Whoever the other reviewers are, whatever is then recorded, corrected or struck out about their
// reviews, and whatever anyone else typed in a note, a reviewer is sent exactly the same.
pub fn reviewer_cannot_tell(
  db: State,
  other: State,
  number: Text,
  user: User,
  now: Now,
  zone: ServerZone,
  question: Question,
) -> ProofOnly<Bool> fails nothing {
  claim result
  proved require differ_only_in(number, db, other)
  proved require access.are_alike_for_reviewer(db, other, number, user)

  prove every asked: Text, past_day: Date?, is_authors_copy: Bool {
    access.opens_alike(db, other, user, asked, past_day, is_authors_copy)
  } by {
    if asked == number {
      access.reviewer_opens_alike(db, other, user, asked, past_day, is_authors_copy)
    } else {
      access.same_rows_open_alike(db, other, user, asked, past_day, is_authors_copy)
    }
  }

  prove every asked: Text, is_for_sample: Bool {
    access.counts_alike(db, other, user, asked, is_for_sample)
  } by {
    if asked == number {
      access.reviewer_counts_alike(db, other, user, asked, is_for_sample)
    } else {
      access.same_rows_count_alike(db, other, user, asked, is_for_sample)
    }
  }

  gets_same_reply(db, other, user, now, zone, question)
}

// The two registers have the same people and manuscripts, and all but one of those are the same.
spec fn differ_only_in(number: Text, db: State, other: State) -> Bool {
  identical(db.names, other.names) and have_same_papers_but(number, db, other)
}

spec fn have_same_papers_but(number: Text, db: State, other: State) -> Bool {
  db.sample_loads == other.sample_loads
    and identical(db.slips.all().keys(), other.slips.all().keys())
    and every another: Text {
      another == number or access.have_same_rows(db, other, another)
    }
}

fn gets_same_reply(
  db: State,
  other: State,
  user: User,
  now: Now,
  zone: ServerZone,
  question: Question,
) -> ProofOnly<Bool> fails nothing {
  claim result
  proved require identical(db.names, other.names)
  proved require identical(db.slips.all().keys(), other.slips.all().keys())
  proved require every number: Text, past_day: Date?, is_authors_copy: Bool {
    access.opens_alike(db, other, user, number, past_day, is_authors_copy)
  }

  proved require every number: Text, is_for_sample: Bool {
    access.counts_alike(db, other, user, number, is_for_sample)
  }

  prove every past_day: Date? {
    if access.all_dossiers(db, user, past_day) returns one
        and access.all_dossiers(other, user, past_day) returns another {
      identical(one, another)
    }
  } by {
    access.lists_alike(db, other, user, past_day)
  }

  prove every is_for_sample: Bool { access.all_count_alike(db, other, user, is_for_sample) } by {
    access.totals_alike(db, other, user, is_for_sample)
  }

  here = outcome(() => ask(db, user, now, zone, question))
  there = outcome(() => ask(other, user, now, zone, question))
  prove if question is :list(_) { identical(here, there) }
  prove if question is :report(_) { identical(here, there) }
  prove if question is :draft(_, _, _) { identical(here, there) }
  prove if question is :slip(_, _, _) { identical(here, there) }
  prove if question is :workloads(_, _) { identical(here, there) }
  proof_only(identical(here, there))
}
