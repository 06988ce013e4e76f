// Entering a manuscript in the register.
import server/backend { Now, ServerZone, User }
import server/private_rows { Private }
import ../share/typed { CoAuthors, Title }
import ./calendar
import ./handover { Handover }
import ./slip { Change, Details, Entry, Slip }
import ./state { journal, State }

// Opens a slip for the caller's own paper, and returns its number.
export mutation submit(
  user: User,
  edit db: State,
  now: Now,
  zone: ServerZone,
  title: Title,
  co_authors: CoAuthors,
) -> Text {
  db.numbers_issued += 1
  number: Text = "MS-{db.numbers_issued.zero_pad(4)}"
  details = Details { title, author_ids: [user.id], co_authors }
  today = calendar.today(now, zone)
  change = Change.recorded(Handover { step: :submitted, on: today }, 0)
  entry = Entry { change, by: :author(user.id), written_on: today }
  db.slips.insert(number, Private(journal, Slip { first_details: details, entries: [entry] }))
  number
}
