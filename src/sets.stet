// Showing a draft, and saving its changes together as one set. The server keeps no draft.
import calls { Seen }
import time { Date }
import server/backend { Now, ServerZone, Tx, User }
import server/members { Member, Members }
import ../share/limits
import ./access
import ./calendar
import ./draft { Draft, LineId, Touch }
import ./draft_sheet { DraftSheet }
import ./edition { Edition }
import ./judging { Judge }
import ./parties
import ./refusals
import ./slip { Party, Slip }
import ./state { database, State }
import ./writing { Pen, Why }

export query preview(
  user: User,
  now: Now,
  zone: ServerZone,
  number: Text,
  touches: List<Touch>,
) -> DraftSheet {
  accounts = accounts_named(database.members(), touches)
  preview_for(user, database.state(), calendar.today(now, zone), number, touches, accounts)
}

pub fn preview_for(
  user: User,
  db: State,
  today: Date,
  number: Str,
  touches: [Touch],
  accounts: [Member],
) -> DraftSheet {
  // Only the office and the editor are shown one, and never on a paper of their own.
  claim if succeeds {
    access.find_original(db, user, number) is some(found)
      and found.party is :office(_) | :editor(_)
      and not found.slip.has_listed_as_author(user.id)
  }

  opened =
    access.dossier(db, user, number, none, is_authors_copy: false) else panic("it has a slip today")
  check_may_draft(opened.party)
  DraftSheet(db.names, opened, today, touches, accounts)
}

export mutation save(
  user: User,
  edit db: State,
  edit tx: Tx,
  zone: ServerZone,
  seen: Seen<Edition>,
  touches: List<Touch>,
  why: Why,
) {
  var pen = Pen(db, tx, zone, user, seen)
  check_may_draft(pen.party)
  check_lines_stand(pen.slip, touches)

  made = Draft(pen.slip, pen.reviewer_ids, touches)
  check_size(made.change_count())
  accounts = accounts_named(tx.members, touches)
  judge = Judge { saved: pen.slip, party: pen.party, today: pen.today, accounts }
  course = judge.follow(made) catch fault {
    message: Text = "{refusals.quoted(fault.row.handover)} can't be saved. {fault.refusal.message}"
    fail calls.CallError { ..fault.refusal, message, field: none }
  }

  for id in made.reviewer_ids { _ = pen.seat(edit db, id) }
  finished = made.lines(pen.slip)
  pen.write_set(edit db, made.changes(pen.slip), why)

  // A panic saves nothing.
  is_as_shown = pen.slip.lines() == finished
    and pen.slip.route() == course
    and pen.reviewer_ids == made.reviewer_ids
  if not is_as_shown { panic("a set's entries make the slip that its draft showed") }
}

fn check_may_draft(party: Party) {
  if not parties.may_draft(party) {
    fail calls.forbidden("Only the office and its editor can make several changes.")
  }
}

// A draft drops its changes to lines that have gone, and says so. A set can't say so, and so it's
// refused rather than saved in part.
fn check_lines_stand(saved: Slip, touches: [Touch]) {
  standing = Set.of(saved.lines().map(line => LineId.entry(line.entry + 1)))
  if touches.any(touch => touch.line is :entry(_) and not standing.has(touch.line)) {
    fail calls.invalid("One of those lines isn't on the slip. Look at it again.")
  }
}

fn check_size(count: Size) {
  if count == 0 { fail calls.invalid("The draft has no changes to save.") }
  if count > limits.max_changes {
    fail calls.invalid("A set has at most {limits.max_changes} changes, and this has {count}.")
  }
}

fn accounts_named(everyone: Members, touches: [Touch]) -> List<Member> {
  var accounts = List<Member>()
  for id in draft.people_named(touches) {
    if everyone.get(id) is some(member) { accounts.push(member) }
  }

  accounts
}
