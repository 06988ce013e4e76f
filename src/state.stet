// What the server saves, and the rules that it follows. Rows are held in memory, and each change is
// synced to a log on disk before the reply is sent.
import time { Date }
import server/members
import server/private_rows { Private, Reader }
import server/saved_state
import server/store
import ../share/roles { Role }
import ./conflicts
import ./rules
import ./slip { Slip }

pub type UserName = Text
  where not it.is_blank() and it.char_count() <= 100, "Enter a name of up to 100 characters."

pub type Names = store.Table<Text, UserName>
pub type Notes = store.Table<(Text, Int), Private<Text>>

// The owner of every private row. access.stet decides who reads them.
pub const journal: Str = "journal"

// The private tables go by a manuscript's number. What could give a reviewer away is kept off the
// slip, in tables of its own.
pub type State {
  pub names: Names = store.Table(),  // by account id
  pub slips: store.Table<Text, Private<Slip>, store.InMemory, SlipIndexes> = store.Table(),
  // Reviewer 1's id is first.
  pub reviewers: store.Table<Text, Private<List<Text>>> = store.Table(),
  pub notes: Notes = store.Table(),  // and by an entry's position
  pub numbers_issued: Int = 0,
  // The samples have the same numbers each time that they're loaded, so this tells them apart.
  pub sample_loads: Int = 0,
}

pub State is store.Tables

// Any code can search these, so they say nothing of reviewers. The samples are left out.
pub data SlipIndexes {
  author: store.Index<Text>,  // everyone who has ever been listed as one
  submission: store.Index<(Text, Date)>,
}

pub SlipIndexes is store.Indexes<Text, Private<Slip>> {
  fn add_keys(edit self, _number: Text, stored: Private<Slip>) {
    claim every id: Text {
      @author.has(id) == ((old @author).has(id) or is_by_author(stored.read_for_index(@author), id))
    }

    claim every by_and_day: (Text, Date) {
      @submission.has(by_and_day)
        == ((old @submission).has(by_and_day)
          or stored.read_for_index(@author).submission() == by_and_day)
    }

    saved = stored.read_for_index(@author)
    if saved.is_sample { return }
    author_ids = saved.all_author_ids()
    for index, id in author_ids {
      invariant identical(@submission, old @submission)
      invariant every other: Text {
        @author.has(other) == ((old @author).has(other) or author_ids[..index].has(other))
      }

      @author.add(id)
    }

    if saved.submission() is some(by_and_day) { @submission.add(by_and_day) }
  }
}

pub spec fn is_by_author(saved: Slip, id: Text) -> Bool {
  not saved.is_sample and saved.has_listed_as_author(id)
}

pub const max_papers_a_day = 5

pub const database = saved_state.Database<State>.new()

// Users sign in with an email address that they've shown is theirs. Their session is in a cookie.
pub const store_options: saved_state.Options = saved_state.Options {
  members: members.Options {
    token_transport: :cookie,
    names: :confirmed_emails,
    top_role: Role.managing_editor.rank,  // so that one who leaves can be removed by another
  },
}

pub State is saved_state.Stored {
  keeps_members = true
  keeps_jobs = true
  staff_role = Role.managing_editor.rank  // The lowest rank for an export that takes `Staff`.

  // This runs after every change. If a rule is broken, nothing is saved.
  fn rules(before: State, after: State, edit tx: saved_state.Tx) {
    State { names, slips, reviewers, notes, numbers_issued: _, sample_loads: _ } = after
    reader = private_rows.read_as(journal)

    only_own_name = names.all_changes(before.names, (member_id, _, _) => member_id == tx.user_id)
    is_office = tx.role >= Role.managing_editor.rank
    tx.guard_rule("only the office can set someone else's name", only_own_name or is_office)

    keeps_history = slips.all_changes(before.slips, (_, old_row, new_row) => {
      rules.keeps_history(inside(old_row, reader), inside(new_row, reader))
    })

    kept_keeps_history = tx.keeps_rule("an entry is never changed or removed", keeps_history)
    proved require kept_keeps_history

    keeps_notes = notes.all_changes(before.notes, ((number, _), old_row, _) => {
      old_row is none or not slips.has(number)
    })

    kept_keeps_notes = tx.keeps_rule("a note is never changed or removed", keeps_notes)
    proved require kept_keeps_notes

    notes_come_with_entries = notes.all_changes(before.notes, ((number, position), _, new_row) => {
      new_row is none
        or before.entry_count(number, reader) <= position < after.entry_count(number, reader)
    })

    tx.guard_rule("a note is only written with its entry", notes_come_with_entries)

    keeps_reviewers = reviewers.all_changes(before.reviewers, (number, _, _) => {
      not slips.has(number)
        or rules.keeps_reviewers(
          before.reviewer_ids(number, reader),
          after.reviewer_ids(number, reader),
        )
    })

    tx.guard_rule("a reviewer's number never passes to someone else", keeps_reviewers)

    is_signed = slips.all_changes(before.slips, (number, old_row, new_row) => {
      later = inside(new_row, reader) else return true
      rules.is_signed(inside(old_row, reader), later, before.reviewer_ids(number, reader), tx)
    })

    tx.guard_rule("people write only their own entries, in their own name", is_signed)

    // Only a new slip is tested, since an account may have sent more before there was a limit.
    is_within_limit = slips.all_changes(before.slips, (_, old_row, new_row) => {
      if old_row is not none { return true }
      by_and_day = inside(new_row, reader)?.submission() else return true
      slips.count_by(it => it.submission, by_and_day) <= max_papers_a_day
    })

    kept_is_within_limit =
      tx.keeps_rule("an account submits at most five papers in a day", is_within_limit)
    proved require kept_is_within_limit

    is_dated = slips.all_changes(before.slips, (_, old_row, new_row) => {
      later = inside(new_row, reader) else return true
      rules.is_dated(inside(old_row, reader), later, tx.now)
    })

    tx.guard_rule("an entry has the day on which it was written", is_dated)

    is_in_order = slips.all_changes(before.slips, (_, old_row, new_row) => {
      later = inside(new_row, reader) else return true
      rules.is_in_order(inside(old_row, reader), later)
    })

    tx.guard_rule("an entry is never dated before the one above it", is_in_order)

    saves_sets_whole = slips.all_changes(before.slips, (_, old_row, new_row) => {
      later = inside(new_row, reader) else return true
      rules.saves_sets_whole(inside(old_row, reader), later)
    })

    tx.guard_rule("a set is saved in one go, with one writer, day and reason", saves_sets_whole)

    makes_sense = slips.all_changes(before.slips, (_, _, new_row) => {
      inside(new_row, reader)?.makes_sense() else true
    })

    tx.guard_rule("a slip tells a story that could have happened", makes_sense)

    replaces_fairly = slips.all_changes(before.slips, (_, old_row, new_row) => {
      later = inside(new_row, reader) else return true
      rules.replaces_fairly(inside(old_row, reader), later)
    })

    tx.guard_rule("a correction replaces a line that stood with one of its kind", replaces_fairly)

    keeps_editor_apart = slips.all_changes(before.slips, (number, old_row, new_row) => {
      (some(earlier), some(later)) =
        (inside(old_row, reader), inside(new_row, reader)) else return true
      rules.keeps_editor_apart(earlier, later, after.reviewer_ids(number, reader))
    })

    tx.guard_rule("a manuscript isn't sent for review to its own editor", keeps_editor_apart)

    is_impartial = slips.all_changes(
      before.slips,
      (number, _, _) => after.is_impartial(number, reader),
    )
      and reviewers.all_changes(
        before.reviewers,
        (number, _, _) => after.is_impartial(number, reader),
      )
    tx.guard_rule(
      "nobody reviews or edits their own paper",
      is_impartial,
      message: "Nobody can be both an author of a manuscript and its editor or reviewer.",
    )

    seats_match = slips.all_changes(
      before.slips,
      (number, _, _) => after.seats_match(number, reader),
    )
      and reviewers.all_changes(
        before.reviewers,
        (number, _, _) => after.seats_match(number, reader),
      )
    tx.guard_rule("each reviewer has one seat, and each seat a reviewer", seats_match)
  }
}

// For claims alone, which never run, and so show nobody anything.
pub spec fn saved_slip(db: State, number: Str) -> Slip? {
  inside(db.slips.row(number), private_rows.read_as(journal))
}

pub spec fn saved_reviewer_ids(db: State, number: Str) -> [Text] {
  inside(db.reviewers.row(number), private_rows.read_as(journal)) else []
}

fn inside<T: Copy + Owned>(row: Private<T>?, reader: Reader) -> T? { row?.read(reader) }

fn State.reviewer_ids(self, number: Str, reader: Reader) -> List<Text> {
  inside(@reviewers.get(number), reader) else []
}

fn State.entry_count(self, number: Str, reader: Reader) -> Size {
  inside(@slips.get(number), reader)?.entries.size else 0
}

fn State.seats_match(self, number: Str, reader: Reader) -> Bool {
  saved = inside(@slips.get(number), reader) else return not @reviewers.has(number)
  rules.seats_match(saved, @reviewer_ids(number, reader))
}

fn State.is_impartial(self, number: Str, reader: Reader) -> Bool {
  saved = inside(@slips.get(number), reader) else return true
  conflicts.line_giving_a_part(saved, @reviewer_ids(number, reader), saved.all_author_ids()) is none
}
