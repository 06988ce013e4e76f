// Entering a manuscript in the register, and amending its title and authors.
import calls { Seen }
import time { Date }
import server/backend { ServerZone, Staff, Tx, User }
import ../share/typed { CoAuthors, Title }
import ./conflicts
import ./directory
import ./edition { Edition }
import ./parties
import ./refusals
import ./slip { Details }
import ./state { State }
import ./writing { Pen, Why }

// `author_ids` are the authors who have accounts, and so can follow the paper.
pub data Heading { title: Title, author_ids: List<Text>, co_authors: CoAuthors = "" }

// Opens a slip for the caller's own paper, and returns its number.
export mutation submit(
  user: User,
  edit db: State,
  edit tx: Tx,
  zone: ServerZone,
  title: Title,
  co_authors: CoAuthors,
) -> Text {
  details = Details { title, author_ids: [user.id], co_authors }
  writing.open_slip(edit db, tx, zone, details, none, :author(user.id), Why {})
}

// Opens a slip for a paper that came to the office some other way. With no day, it came today.
export mutation enter(
  staff: Staff,
  edit db: State,
  edit tx: Tx,
  zone: ServerZone,
  heading: Heading,
  on: Date?,
  why: Why,
) -> Text {
  details = details_from(tx, heading, already_listed: [])
  writing.open_slip(edit db, tx, zone, details, on, :office(staff.id), why)
}

export mutation amend(
  user: User,
  edit db: State,
  edit tx: Tx,
  zone: ServerZone,
  seen: Seen<Edition>,
  heading: Heading,
  why: Why,
) {
  var pen = Pen(db, tx, zone, user, seen)
  if not parties.may_amend(pen.party) {
    fail calls.forbidden("Only the office can change the title or the authors.")
  }

  current = pen.slip.details()
  details = details_from(tx, heading, current.author_ids)
  if details == current { fail calls.invalid("That's what the slip already says.") }
  if conflicts.line_giving_a_part(pen.slip, pen.reviewer_ids, details.author_ids) is some(line) {
    advice: Text =
      "If {refusals.quoted(line.handover)} is a mistake, correct that line or strike it out first."
    fail calls.invalid(
      "Someone who has edited or reviewed it can't be its author. {advice}",
      field: "author_ids",
    )
  }

  pen.write(edit db, :amended(details), why)
}

// An author who has left can stay on a slip, but can't be put on one.
fn details_from(tx: Tx, heading: Heading, already_listed: [Text]) -> Details {
  if heading.author_ids.is_empty() {
    fail calls.invalid("Choose at least one author.", field: "author_ids")
  }

  var author_ids = List<Text>()
  for id in heading.author_ids {
    if not already_listed.has(id) { directory.check_author(tx, id) }
    if not author_ids.has(id) { author_ids.push(id) }
  }

  Details { title: heading.title, author_ids, co_authors: heading.co_authors }
}
