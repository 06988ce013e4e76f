// Reading the register.
import time { Date }
import server/backend { Now, ServerZone, User }
import ./access
import ./calendar
import ./history
import ./parties
import ./sheet { Sheet }
import ./state { State }
import ./summary { Summary }

// `past_day` is the day that was asked for, unless that's today or later.
pub data Register { today: Date, past_day: Date?, rows: List<Summary> }

// Every manuscript that the user has a part in.
export query list(user: User, db: State, now: Now, zone: ServerZone, as_of: Date?) -> Register {
  claim if succeeds {
    every row in result.rows { summary.adds_up(row) }
  }

  today = calendar.today(now, zone)
  past_day = if_past(as_of, today)
  shown = access.all_dossiers(db, user, past_day)
  Register {
    today,
    past_day,
    rows: shown.map(opened => Summary(db.names, opened, past_day else today)),
  }
}

// `sheet` is none if there was no slip on that day.
pub data FoundSlip { past_day: Date?, sheet: Sheet? }

export query slip(
  user: User,
  db: State,
  now: Now,
  zone: ServerZone,
  number: Text,
  as_of: Date?,
  is_authors_copy: Bool,
) -> FoundSlip {
  // Whoever has a part in it is sent today's slip, with a history of every entry that they may see.
  claim if as_of is none and access.find_original(db, user, number) is some(saved) {
    succeeds and result.sheet?.history.size == parties.visible_entries(saved.party, saved.slip).size
  }

  // Each of those that wrote a handover gives the kind and the day that were saved.
  claim if succeeds
      and as_of is none
      and result.sheet is some(shown)
      and access.find_original(db, user, number) is some(saved) {
    every index, position in parties.visible_entries(saved.party, saved.slip) {
      if saved.slip.entries[position].change.handover() is some(written) {
        history.tells_of(shown.history[index].says, written)
      }
    }
  }

  claim if succeeds and result.sheet is some(shown) { sheet.adds_up(shown) }

  today = calendar.today(now, zone)
  past_day = if_past(as_of, today)
  shown = access.dossier(db, user, number, past_day, is_authors_copy)
  FoundSlip { past_day, sheet: shown.map(opened => Sheet(db.names, opened, past_day else today)) }
}

fn if_past(day: Date?, today: Date) -> Date? {
  if (day else today) < today { day } else { none }
}
