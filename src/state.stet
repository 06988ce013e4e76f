// What the server saves, and the rules that it follows. Rows are held in memory, and each change is
// synced to a log on disk before the reply is sent.
import time { Date }
import server/members
import server/private_rows { Private, Reader }
import server/saved_state
import server/store
import ../share/roles { Role }
import ./rules
import ./slip { Slip }

pub type UserName = Text
  where not it.is_blank() and it.char_count() <= 100, "Enter a name of up to 100 characters."

pub type Names = store.Table<Text, UserName>
pub type Notes = store.Table<(Text, Int), Private<Text>>

// The owner of every private row. access.stet decides who reads them.
pub const journal: Str = "journal"

// The private tables go by a manuscript's number. What could give a reviewer away is kept off the
// slip, in tables of its own.
pub type State {
  pub names: Names = store.Table(),  // by account id
  pub slips: store.Table<Text, Private<Slip>, store.InMemory, SlipIndexes> = store.Table(),
  // Reviewer 1's id is first.
  pub reviewers: store.Table<Text, Private<List<Text>>> = store.Table(),
  pub notes: Notes = store.Table(),  // and by an entry's position
  pub numbers_issued: Int = 0,
  // The samples have the same numbers each time that they're loaded, so this tells them apart.
  pub sample_loads: Int = 0,
}

pub State is store.Tables

// Any code can search these, so they say nothing of reviewers. The samples are left out.
pub data SlipIndexes {
  author: store.Index<Text>,  // everyone who has ever been listed as one
  submission: store.Index<(Text, Date)>,
}

pub SlipIndexes is store.Indexes<Text, Private<Slip>> {
  fn add_keys(edit self, _number: Text, stored: Private<Slip>) {
    claim every id: Text {
      @author.has(id) == ((old @author).has(id) or is_by_author(stored.read_for_index(@author), id))
    }

    claim every by_and_day: (Text, Date) {
      @submission.has(by_and_day)
        == ((old @submission).has(by_and_day)
          or stored.read_for_index(@author).submission() == by_and_day)
    }

    saved = stored.read_for_index(@author)
    if saved.is_sample { return }
    author_ids = saved.all_author_ids()
    for index, id in author_ids {
      invariant identical(@submission, old @submission)
      invariant every other: Text {
        @author.has(other) == ((old @author).has(other) or author_ids[..index].has(other))
      }

      @author.add(id)
    }

    if saved.submission() is some(by_and_day) { @submission.add(by_and_day) }
  }
}

pub spec fn is_by_author(saved: Slip, id: Text) -> Bool {
  not saved.is_sample and saved.has_listed_as_author(id)
}

pub const max_papers_a_day = 5

pub const database = saved_state.Database<State>.new()

// Users sign in with an email address that they've shown is theirs. Their session is in a cookie.
pub const store_options: saved_state.Options = saved_state.Options {
  members: members.Options {
    token_transport: :cookie,
    names: :confirmed_emails,
    top_role: Role.managing_editor.rank,  // so that one who leaves can be removed by another
  },
}

pub State is saved_state.Stored {
  keeps_members = true
  keeps_jobs = true
  staff_role = Role.managing_editor.rank  // The lowest rank for an export that takes `Staff`.

  // This runs after every change. If a rule is broken, nothing is saved. One that's followed by
  // `proved require` is also proved for every route.
  fn rules(before: State, after: State, edit tx: saved_state.Tx) {
    // A new table won't compile until it's listed here.
    State { names: _, slips: _, reviewers: _, notes: _, numbers_issued: _, sample_loads: _ } = after
    write = Write { before, after, reader: private_rows.read_as(journal) }

    tx.guard_rule("only the office can set someone else's name", write.may_set_names(tx))

    kept_history = tx.keeps_rule("an entry is never changed or removed", write.keeps_history())
    proved require kept_history

    kept_notes = tx.keeps_rule("a note is never changed or removed", write.keeps_notes())
    proved require kept_notes

    tx.guard_rule("a note is only written with its entry", write.adds_notes_with_entries())
    tx.guard_rule("a reviewer's number never passes to someone else", write.keeps_reviewers())
    tx.guard_rule("people write only their own entries, in their own name", write.is_signed(tx))

    kept_limit =
      tx.keeps_rule("an account submits at most five papers in a day", write.is_within_limit())
    proved require kept_limit

    tx.guard_rule("an entry has the day on which it was written", write.is_dated(tx.now))
    tx.guard_rule(
      "an entry is never dated before the one above it",
      write.every_slip(rules.is_in_order),
    )
    tx.guard_rule(
      "a set is saved in one go, with one writer, day and reason",
      write.every_slip(rules.saves_sets_whole),
    )
    tx.guard_rule("a slip tells a story that could have happened", write.makes_sense())
    tx.guard_rule(
      "a correction replaces a line that stood with one of its kind",
      write.every_slip(rules.replaces_fairly),
    )
    tx.guard_rule(
      "a manuscript isn't sent for review to its own editor",
      write.keeps_editor_apart(),
    )
    tx.guard_rule(
      "nobody reviews or edits their own paper",
      write.every_paper(rules.is_impartial),
      message: "Nobody can be both an author of a manuscript and its editor or reviewer.",
    )
    tx.guard_rule(
      "each reviewer has one seat, and each seat a reviewer",
      write.every_paper(rules.seats_match),
    )
  }
}

// For claims alone, which never run, and so show nobody anything.
pub spec fn saved_slip(db: State, number: Str) -> Slip? {
  inside(db.slips.row(number), private_rows.read_as(journal))
}

pub spec fn saved_reviewer_ids(db: State, number: Str) -> [Text] {
  inside(db.reviewers.row(number), private_rows.read_as(journal)) else []
}

spec fn inside<T: Copy + Owned>(row: Private<T>?, reader: Reader) -> T? { row?.read(reader) }

// ## Opening the rows for the rules
// rules.stet has the tests that are made on them.

// One change to the store, with leave to look inside its rows.
type Write { before: read State, after: read State, reader: Reader }

// Tests each slip that was added or written on, as it was and as it is.
fn Write.every_slip(self, holds: fn(Slip?, Slip) -> Bool) -> Bool {
  @every_numbered_slip((_, earlier, later) => holds(earlier, later))
}

fn Write.every_numbered_slip(self, holds: fn(Text, Slip?, Slip) -> Bool) -> Bool {
  @after.slips.all_changes(@before.slips, (number, old_row, new_row) => {
    later = new_row?.read(@reader) else return true
    holds(number, old_row?.read(@reader), later)
  })
}

// Tests a manuscript's slip against its reviewers, if either of them has changed.
fn Write.every_paper(self, holds: fn(Slip?, List<Text>?) -> Bool) -> Bool {
  @after.slips.all_changes(@before.slips, (number, _, _) => @test_paper(number, holds))
    and @after.reviewers.all_changes(
      @before.reviewers,
      (number, _, _) => @test_paper(number, holds),
    )
}

fn Write.test_paper(self, number: Str, holds: fn(Slip?, List<Text>?) -> Bool) -> Bool {
  holds(@after.slips.get(number)?.read(@reader), @after.reviewers.get(number)?.read(@reader))
}

fn Write.may_set_names(self, tx: saved_state.Tx) -> Bool {
  @after.names.all_changes(@before.names, (member_id, _, _) => member_id == tx.user_id)
    or tx.role >= Role.managing_editor.rank
}

// Unlike `every_slip`, this also sees a slip that was removed.
fn Write.keeps_history(self) -> Bool {
  @after.slips.all_changes(@before.slips, (_, old_row, new_row) => {
    rules.keeps_history(old_row?.read(@reader), new_row?.read(@reader))
  })
}

fn Write.keeps_notes(self) -> Bool {
  @after.notes.all_changes(@before.notes, ((number, _), old_row, _) => {
    old_row is none or not @after.slips.has(number)
  })
}

fn Write.adds_notes_with_entries(self) -> Bool {
  @after.notes.all_changes(@before.notes, ((number, position), _, new_row) => {
    new_row is none
      or @before.entry_count(number, @reader) <= position < @after.entry_count(number, @reader)
  })
}

fn Write.keeps_reviewers(self) -> Bool {
  @after.reviewers.all_changes(@before.reviewers, (number, _, _) => {
    not @after.slips.has(number)
      or rules.keeps_reviewers(
        @before.reviewer_ids(number, @reader),
        @after.reviewer_ids(number, @reader),
      )
  })
}

fn Write.is_signed(self, tx: saved_state.Tx) -> Bool {
  @every_numbered_slip((number, earlier, later) => {
    rules.is_signed(earlier, later, @before.reviewer_ids(number, @reader), tx)
  })
}

// Only a new slip is tested, since an account may have sent more before there was a limit.
fn Write.is_within_limit(self) -> Bool {
  @every_slip((earlier, later) => {
    if earlier is not none { return true }
    by_and_day = later.submission() else return true
    @after.slips.count_by(it => it.submission, by_and_day) <= max_papers_a_day
  })
}

fn Write.is_dated(self, now: Moment) -> Bool {
  @every_slip((earlier, later) => rules.is_dated(earlier, later, now))
}

fn Write.makes_sense(self) -> Bool { @every_slip((_, later) => later.makes_sense()) }

fn Write.keeps_editor_apart(self) -> Bool {
  @every_numbered_slip((number, earlier, later) => {
    old_slip = earlier else return true
    rules.keeps_editor_apart(old_slip, later, @after.reviewer_ids(number, @reader))
  })
}

fn State.reviewer_ids(self, number: Str, reader: Reader) -> List<Text> {
  @reviewers.get(number)?.read(reader) else []
}

fn State.entry_count(self, number: Str, reader: Reader) -> Size {
  @slips.get(number)?.read(reader)?.entries.size else 0
}
