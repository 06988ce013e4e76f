// Where the months went: the days of waiting in a year, across every manuscript.
import fields
import time { Date, days_between, YearMonth }
import server/backend { Now, ServerZone, User }
import ../share/custody { Days, Desk }
import ./access { Dossier }
import ./calendar
import ./naming
import ./route { Review, Stay }
import ./slip { Slip }
import ./state { Names, State }

pub data Month { month: YearMonth, charged: Days }

// One stay on one desk, at its full length.
pub data Wait { number: Text, title: Text, desk: Desk, from: Date, days: Int }

pub data EditorRow { id: Text, name: Text, manuscripts: Int = 0, days: Int = 0 }
pub EditorRow is fields.Fields

// This counts the reviews that were sent in the year. `days_to_report` is an average.
pub data ReviewerRow {
  id: Text,
  name: Text,
  asked: Int,
  reported: Int,
  still_out: Int,
  days_to_report: Int?,
}

pub ReviewerRow is fields.Fields

pub data Report {
  years: List<Int>,  // that can be asked for
  charged: Days,
  months: List<Month>,
  longest_waits: List<Wait>,
  editors: List<EditorRow>,
  reviewers: List<ReviewerRow>,
  has_samples: Bool,
}

const waits_shown = 6

// It has `from`, and not `until`.
data Period { from: Date, until: Date }

// With no year, this covers the last twelve months.
export query report(user: User, db: State, now: Now, zone: ServerZone, year: time.Year?) -> Report {
  // Each month is charged every day that a manuscript waited in it, and no day twice.
  claim if succeeds and access.dossiers_for_reports(db, user) returns counted {
    every shown in result.months {
      shown.charged.total()
        == days_waited(period_of(shown.month), counted, calendar.today(now, zone))
    }
  }

  claim if succeeds {
    total_of(result.charged) == result.months.sum(it => total_of(it.charged))
  }

  today = calendar.today(now, zone)
  dossiers = access.dossiers_for_reports(db, user)
  last = if year is some(chosen) {
    YearMonth { year: min(chosen, today.year), month: 12 }
  } else {
    today.year_month()
  }

  first = last.plus_months(-11) else last
  period = Period { from: first.first_day(), until: period_of(last).until }
  stays = all_stays(dossiers, today)
  months =
    first.through(last).map(month => Month { month, charged: charged_in(period_of(month), stays) })
  first_year = stays.map(stay => stay.from.year).min() else today.year
  Report {
    years: List.filled_by(max(0, today.year - first_year + 1), back => today.year - back),
    charged: charged_in_all(months),
    months,
    longest_waits: longest_waits(dossiers, period, today),
    editors: editor_rows(db.names, dossiers, period, today),
    reviewers: reviewer_rows(db.names, dossiers, period, today),
    has_samples: dossiers.any(opened => opened.slip().is_sample),
  }
}

// The days of these manuscripts' ages that fall in a period, from their first and last lines alone.
spec fn days_waited(period: Period, dossiers: [Dossier], today: Date) -> Int {
  dossiers.sum(opened => if opened.contents is :whole(saved) {
    age_in(period, saved, today)
  } else {
    0
  })
}

spec fn age_in(period: Period, saved: Slip, today: Date) -> Int {
  start = slip.lines_after(saved.entries).first()?.handover.on else return 0
  overlap(period, start, slip.age_on(today, saved))
}

spec fn overlap(period: Period, start: Date, length: Int) -> Int {
  max(0, min(length, days_between(start, period.until)) - max(0, days_between(start, period.from)))
}

fn all_stays(dossiers: [Dossier], today: Date) -> List<Stay> {
  claim every period: Period {
    result.sum(stay => days_in(period, stay)) == days_waited(period, dossiers, today)
  }

  var all = List<Stay>()
  for done, opened in dossiers {
    invariant every period: Period {
      all.sum(stay => days_in(period, stay)) == days_waited(period, dossiers[..done], today)
    }

    course = opened.slip().route()
    stays = course.stays(today)
    prove every period: Period {
      stays.sum(stay => days_in(period, stay)) == age_in(period, opened.slip(), today)
    } by {
      unbroken_stays_fill(period, stays, course.submitted_on, course.last_day(today))
    }

    all.extend(stays)
  }

  all
}

proof fn unbroken_stays_fill(period: Period, stays: [Stay], from: Date, until: Date) {
  require route.is_unbroken(stays, from, until)

  claim days_between(from, until) >= 0
  claim stays.sum(stay => days_in(period, stay)) == overlap(period, from, days_between(from, until))

  if stays.last() is some(last) {
    unbroken_stays_fill(period, stays[..stays.size - 1], from, last.from)
  }
}

fn period_of(month: YearMonth) -> Period {
  Period { from: month.first_day(), until: month.last_day().plus_days(1) else month.last_day() }
}

fn days_in(period: Period, stay: Stay) -> Int {
  claim result == overlap(period, stay.from, stay.days())

  max(0, days_between(max(period.from, stay.from), min(period.until, stay.until)))
}

fn charged_in(period: Period, stays: [Stay]) -> Days {
  claim result.total() == stays.sum(stay => days_in(period, stay))

  var charged = Days {}
  for done, stay in stays {
    invariant charged.total() == stays[..done].sum(earlier => days_in(period, earlier))

    charged.charge(stay.desk, days_in(period, stay))
  }

  charged
}

// Unlike `Days.total`, this can't overflow.
spec fn total_of(days: Days) -> Int { days.office + days.editor + days.reviewers + days.author }

fn charged_in_all(months: [Month]) -> Days {
  claim total_of(result) == months.sum(it => total_of(it.charged))

  Days {
    office: months.sum(month => month.charged.office),
    editor: months.sum(month => month.charged.editor),
    reviewers: months.sum(month => month.charged.reviewers),
    author: months.sum(month => month.charged.author),
  }
}

// Even for part of a day, so one that began and ended on the same day is here, with none to charge.
fn stays_in(period: Period, opened: Dossier, today: Date) -> List<Stay> {
  opened.slip()
    .route()
    .stays(today)
    .filter(stay => stay.from < period.until and stay.until >= period.from)
}

fn longest_waits(dossiers: [Dossier], period: Period, today: Date) -> List<Wait> {
  var waits = List<Wait>()
  for opened in dossiers {
    (number, title) = (opened.number, opened.slip().details().title)
    for stay in stays_in(period, opened, today) {
      if days_in(period, stay) == 0 { continue }
      waits.push(Wait { number, title, desk: stay.desk, from: stay.from, days: stay.days() })
    }
  }

  waits.sort_by(wait => -wait.days)
  waits.truncate(waits_shown)
  waits
}

fn editor_rows(names: Names, dossiers: [Dossier], period: Period, today: Date) -> List<EditorRow> {
  var rows = Map<Text, EditorRow>()
  for opened in dossiers {
    var counted = Set<Text>()
    for stay in stays_in(period, opened, today) {
      (:editor, some(id)) = (stay.desk, stay.editor_id) else continue
      edit row = rows.get_or_insert(id, EditorRow { id, name: naming.person(names, id) })
      row.days += days_in(period, stay)
      if not counted.has(id) { row.manuscripts += 1 }
      counted.add(id)
    }
  }

  rows.values()
}

fn reviewer_rows(
  names: Names,
  dossiers: [Dossier],
  period: Period,
  today: Date,
) -> List<ReviewerRow> {
  var by_reviewer = Map<Text, List<Review>>()
  for opened in dossiers {
    for review in opened.slip().route().reviews(today) {
      if not (period.from <= review.sent_on < period.until) { continue }
      by_reviewer.get_or_insert(opened.reviewer_ids[review.seat - 1], []).push(review)
    }
  }

  by_reviewer.map((id, reviews) => reviewer_row(names, id, reviews))
}

fn reviewer_row(names: Names, id: Str, reviews: [Review]) -> ReviewerRow {
  reported = reviews.filter(review => review.ending == :reported)
  days = reported.sum(review => review.days())
  ReviewerRow {
    id,
    name: naming.person(names, id),
    asked: reviews.size,
    reported: reported.size,
    still_out: reviews.count(review => review.ending is none),
    days_to_report: if reported.is_empty() {
      none
    } else {
      (days + reported.size / 2) / reported.size
    },
  }
}
