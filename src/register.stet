// Reading the register.
import time { Date }
import server/backend { Now, ServerZone, User }
import ./access { Dossier }
import ./calendar
import ./sheet { Sheet }
import ./state { Names, Notes, State }
import ./summary { Summary }

// `past_day` is the day that was asked for, unless that's today or later.
pub data Register { today: Date, past_day: Date?, rows: List<Summary> }

// Every manuscript that the user has a part in.
export query list(user: User, db: State, now: Now, zone: ServerZone, as_of: Date?) -> Register {
  today = calendar.today(now, zone)
  past_day = if_past(as_of, today)
  shown = access.all_dossiers(db, user).filter_map(opened => turned_back(opened, past_day))
  Register {
    today,
    past_day,
    rows: shown.map(opened => Summary(db.names, opened, past_day else today)),
  }
}

// `sheet` is none if there was no slip on that day.
pub data FoundSlip { past_day: Date?, sheet: Sheet? }

export query slip(
  user: User,
  db: State,
  now: Now,
  zone: ServerZone,
  number: Text,
  as_of: Date?,
  is_authors_copy: Bool,
) -> FoundSlip {
  opened = access.dossier(db, user, number)
  FoundSlip(db.names, db.notes, opened, calendar.today(now, zone), as_of, is_authors_copy)
}

// This isn't given the table of reviewers, so what it knows of them is only what's in the Dossier.
fn FoundSlip.new(
  names: Names,
  notes: Notes,
  opened: Dossier,
  today: Date,
  as_of: Date?,
  is_authors_copy: Bool,
) -> FoundSlip {
  past_day = if_past(as_of, today)
  sheet = turned_back(opened, past_day).map(then => {
    Sheet(
      names,
      notes,
      if is_authors_copy { then.authors_copy() } else { then },
      past_day else today,
    )
  })

  FoundSlip { past_day, sheet }
}

fn if_past(day: Date?, today: Date) -> Date? {
  if (day else today) < today { day } else { none }
}

fn turned_back(take opened: Dossier, past_day: Date?) -> Dossier? {
  if past_day is some(day) { opened.as_of(day) } else { opened }
}
