// Reading the register.
import time { Date }
import server/backend { Now, ServerZone, User }
import ./access { Dossier }
import ./calendar
import ./sheet { Sheet }
import ./state { State }
import ./summary { Summary }

pub data Register { today: Date, rows: List<Summary> }

// Every manuscript that the user has a part in.
export query list(user: User, db: State, now: Now, zone: ServerZone) -> Register {
  today = calendar.today(now, zone)
  rows = access.all_dossiers(db, user).map(opened => Summary(db.names, opened, today))
  Register { today, rows }
}

// `sheet` is none if there was no slip on that day.
pub data FoundSlip { past_day: Date?, sheet: Sheet? }

export query slip(
  user: User,
  db: State,
  now: Now,
  zone: ServerZone,
  number: Text,
  as_of: Date?,
  is_authors_copy: Bool,
) -> FoundSlip {
  today = calendar.today(now, zone)
  day = min(as_of else today, today)
  sheet = turned_back(access.dossier(db, user, number), day, today).map(opened => {
    Sheet(db, if is_authors_copy { opened.authors_copy() } else { opened }, day)
  })

  FoundSlip { past_day: if day < today { day } else { none }, sheet }
}

fn turned_back(take opened: Dossier, day: Date, today: Date) -> Dossier? {
  if day < today { opened.as_of(day) } else { opened }
}
