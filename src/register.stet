// Reading the register.
import time { Date }
import server/backend { Now, ServerZone, User }
import ./access
import ./calendar
import ./sheet { Sheet }
import ./state { State }
import ./summary { Summary }

pub data Register { today: Date, rows: List<Summary> }

// Every manuscript that the user has a part in.
export query list(user: User, db: State, now: Now, zone: ServerZone) -> Register {
  today = calendar.today(now, zone)
  rows = access.all_dossiers(db, user).map(opened => Summary(db.names, opened, today))
  Register { today, rows }
}

export query slip(user: User, db: State, now: Now, zone: ServerZone, number: Text) -> Sheet {
  Sheet(db, access.dossier(db, user, number), calendar.today(now, zone))
}
