// A draft as its writer is shown it: the lines as they would be, and what would come of them.
import time { Date }
import server/members { Member }
import ../share/custody { Days, Decision }
import ../share/kinds { Kind }
import ./access { Dossier }
import ./draft { Draft, LineId, Row, Touch }
import ./edition { Edition }
import ./history
import ./judging { Judge }
import ./naming
import ./parties
import ./slip { Line }
import ./state { Names }
import ./summary { Position }

pub type Mark = added | corrected | moved | corrected_and_moved | struck

// `above` and `below` are the lines that it could be moved past.
pub data DraftLine {
  key id: LineId,
  kind: Kind,
  on: Date,
  detail: Text,
  decision: Decision?,
  mark: Mark?,
  corrected_from: Text?,
  may_change: Bool,
  above: LineId?,
  below: LineId?,
}

// Where the manuscript would stand, or else the first line that would be refused.
pub type Outcome = fits(position: Position, charged: Days) | refused(line: LineId, why: Text)

pub data DroppedChange { key line: LineId, said: Text }
pub data DraftReviewer { key id: Text, name: Text }

// `edition` is that of the slip under it, and `charged_today` is what that slip charges.
pub data DraftSheet {
  edition: Edition,
  lines: List<DraftLine>,
  change_count: Int,
  outcome: Outcome,
  charged_today: Days,
  dropped: List<DroppedChange>,
  reviewers: List<DraftReviewer>,
}

pub fn DraftSheet.new(
  names: Names,
  opened: Dossier,
  today: Date,
  touches: [Touch],
  accounts: [Member],
) -> DraftSheet {
  saved = opened.slip()
  made = Draft(saved, opened.reviewer_ids, touches)
  drafted = opened.with_reviewers(made.reviewer_ids)
  judge = Judge { saved, party: opened.party, today, accounts }
  DraftSheet {
    edition: Edition(opened),
    lines: List.filled_by(made.rows.size, index => shown_line(names, drafted, made.rows, index)),
    change_count: made.change_count(),
    outcome: outcome_of(names, drafted, judge, made),
    charged_today: saved.route().days(today),
    dropped: draft.dropped_lines(saved, opened.reviewer_ids, touches)
      .map(line => DroppedChange { line: :entry(line.entry + 1), said: said(names, opened, line) }),
    reviewers: made.reviewer_ids.map(id => DraftReviewer { id, name: naming.person(names, id) }),
  }
}

fn outcome_of(names: Names, drafted: Dossier, judge: Judge, made: Draft) -> Outcome {
  course = judge.follow(made) catch fault { return :refused(fault.row.id, fault.refusal.message) }
  :fits(summary.position_of(names, drafted, course), course.days(judge.today))
}

fn shown_line(names: Names, drafted: Dossier, rows: [Row], index: Size) -> DraftLine {
  row = rows[index]
  (step, mark) = (row.handover.step, mark_of(row))
  corrected = if mark is some(:corrected | :corrected_and_moved) { row.was } else { none }
  written = row.was.map(line => drafted.entries()[line.entry])
  may_change =
    written.map(entry => parties.may_replace(drafted.party, drafted.reviewer_ids, entry)) else true
  (above, below) = if may_change { neighbors(rows, index) } else { (none, none) }
  DraftLine {
    id: row.id,
    kind: step.kind(),
    on: row.handover.on,
    detail: naming.detail(names, drafted, step),
    decision: naming.decision(drafted, step),
    mark,
    corrected_from: corrected.map(line => said(names, drafted, line)),
    may_change,
    above,
    below,
  }
}

fn mark_of(row: Row) -> Mark? {
  line = row.was else return :added
  if row.is_struck { return :struck }
  if line.handover == row.handover {
    return if row.is_moved { :moved } else { none }
  }

  if row.is_moved { :corrected_and_moved } else { :corrected }
}

// The lines just above and below a row in its day. The submission neither moves nor is passed.
fn neighbors(rows: [Row], index: Size) -> (LineId?, LineId?) {
  if index == 0 or rows[index].is_struck { return (none, none) }
  day = rows[index].handover.on
  (
    rows[1..index].last_where(row => row.handover.on == day and not row.is_struck)?.id,
    rows[index + 1..].first_where(row => row.handover.on == day and not row.is_struck)?.id,
  )
}

fn said(names: Names, opened: Dossier, line: Line) -> Text {
  history.wording(names, opened, opened.entries()[line.entry]) else panic("it wrote a line")
}
