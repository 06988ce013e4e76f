// A slip as it's printed for one reader.
import time { Date, days_between }
import ../share/custody { Decision, Desk, Ending, Stage }
import ../share/kinds { Kind }
import ./access { Dossier }
import ./history { HistoryEntry }
import ./naming
import ./offers { Offers }
import ./parties
import ./route { Stay }
import ./state { Names }
import ./summary { Summary }
import ./slip

// `desk` is where the handover left the manuscript, and `days` is how long it was until the next
// line. A reviewer gets neither, since both depend on the other reviews.
pub data SheetLine {
  key entry_number: Int,
  kind: Kind,
  on: Date,
  detail: Text,
  written_on: Date,
  by: Text,
  corrected_from: Text?,
  is_only_moved: Bool,
  decision: Decision?,
  may_change: Bool,
  desk: Desk?,
  days: Int?,
}

// A stretch of days to draw.
pub data Span { from: Date, until: Date }

pub data SheetStay { desk: Desk, span: Span }

// `ending` is none while it's out. A reviewer isn't told their own seat, which would count the
// rest.
pub data SheetReview { seat: Int?, reviewer: Text, span: Span, ending: Ending?, days_overdue: Int }

pub data Author { id: Text, name: Text }
pub data ShownHeading { title: Text = "", authors: List<Author> = [], co_authors: Text = "" }

pub data Sheet {
  day: Date,
  is_copy: Bool,  // Nothing can be written on a copy.
  summary: Summary,
  lines: List<SheetLine>,
  stays: List<SheetStay>,
  reviews: List<SheetReview>,
  history: List<HistoryEntry>,
  offers: Offers,
  heading: ShownHeading?,  // only for someone who may amend it
  typed_co_authors: Text,  // only for someone who chooses its editor or its reviewers
}

// The days charged, the bars on the timeline and the days beside the lines each come to its age.
pub spec fn adds_up(shown: Sheet) -> Bool {
  summary.adds_up(shown.summary)
    and if shown.summary.age is some(age) {
      shown.stays.sum(stay => days_between(stay.span.from, stay.span.until)) == age
        and shown.lines.sum(line => line.days else 0) == age
    }
}

pub fn Sheet.new(names: Names, opened: Dossier, day: Date) -> Sheet {
  claim adds_up(result)
  claim identical(result.history, history.history_of(names, opened))

  stays = if opened.contents is :whole(saved) { saved.route().stays(day) } else { [] }
  Sheet {
    day,
    is_copy: opened.is_copy,
    summary: Summary(names, opened, day),
    lines: lines_of(names, opened, day),
    stays: drawn(stays),
    reviews: reviews_of(names, opened, day),
    heading: heading_to_amend(names, opened),
    typed_co_authors: typed_co_authors(opened),
    history: history.history_of(names, opened),
    offers: if opened.is_copy { Offers {} } else { Offers(opened) },
  }
}

fn drawn(stays: [Stay]) -> List<SheetStay> {
  claim result.sum(stay => days_between(stay.span.from, stay.span.until))
    == stays.sum(stay => stay.days())

  stays.map(stay => SheetStay {
    desk: stay.desk,
    span: Span { from: stay.from, until: stay.until },
  })
}

fn heading_to_amend(names: Names, opened: Dossier) -> ShownHeading? {
  if opened.is_copy or not parties.may_amend(opened.party) { return none }
  details = opened.slip().details()
  authors = details.author_ids.map(id => Author { id, name: naming.person(names, id) })
  ShownHeading { title: details.title, authors, co_authors: details.co_authors }
}

fn typed_co_authors(opened: Dossier) -> Text {
  if parties.is_insider(opened.party) { opened.slip().details().co_authors.trim() } else { "" }
}

fn lines_of(names: Names, opened: Dossier, day: Date) -> List<SheetLine> {
  claim if opened.contents is :whole(saved) {
    result.sum(line => line.days else 0) == slip.age_on(day, saved)
  }

  lines = opened.lines()
  desks = if opened.contents is :whole(saved) {
    saved.desks()
  } else {
    List.filled<Desk?>(lines.size, none)
  }

  var shown = List<SheetLine>()
  for index, line in lines {
    invariant if opened.contents is :whole(saved) {
      shown.sum(done => done.days else 0)
        == if index < lines.size {
          days_between(lines[0].handover.on, lines[index].handover.on)
        } else {
          slip.age_on(day, saved)
        }
    }

    (entry, desk) = (opened.entries()[line.entry], desks[index])
    until = lines.get(index + 1)?.handover.on else max(day, line.handover.on)
    shown.push(SheetLine {
      entry_number: line.entry + 1,
      kind: line.handover.step.kind(),
      on: line.handover.on,
      detail: naming.detail(names, opened, line.handover.step),
      written_on: entry.written_on,
      by: naming.writer(names, opened, entry),
      corrected_from: history.earlier_wording(names, opened, line.entry),
      is_only_moved: history.deed_of(opened, entry) is :moved,
      decision: naming.decision(opened, line.handover.step),
      may_change: not opened.is_copy
        and parties.may_replace(opened.party, opened.reviewer_ids, entry),
      desk,
      days: desk.map(_ => days_between(line.handover.on, until)),
    })
  }

  shown
}

fn reviews_of(names: Names, opened: Dossier, day: Date) -> List<SheetReview> {
  reviews = match opened.contents {
    :whole(saved) => saved.route().reviews(day)
    :own(own) => route.all_reviews(own.open_reviews, own.past_reviews, day)
  }

  var shown = List<SheetReview>()
  for review in reviews {
    shown.push(SheetReview {
      seat: if opened.party is :reviewer(_) { none } else { review.seat },
      reviewer: naming.reviewer(names, opened, review.seat),
      span: Span { from: review.sent_on, until: review.until },
      ending: review.ending,
      days_overdue: if review.ending is none {
        max(0, review.days() - Stage.in_review.allowance)
      } else {
        0
      },
    })
  }

  shown
}
