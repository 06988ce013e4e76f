// Recording a handover that the slip already has.
import calls { ExportCall }
import tasks
import time { Date }
import server/scenarios { TestClient }
import ../share/kinds { Kind }
import ./account { signed_in }
import ./draft { NewLine, Touch }
import ./handovers { NewHandover }
import ./main { play }
import ./people { invited }
import ./sheet { Sheet, SheetLine }
import ./testing/casts { id, Journal, margo }
import ./testing/days { june, may, wait_days }
import ./testing/starts { chens, submitted, with_three_papers }
import ./testing/steps {
  correcting, days_of, late, record, recording, refusal, row, saving, sheet_of,
}
import ./testing/touches { adding }

with scenarios

const already: Str = "They were already its editor."

const already_assigned: Str = "The slip already assigns it to them. A line here would put another editor's handing back or decision in their time."

fn assigning(office: TestClient, editor: Str, on: Date) -> ExportCall<()> {
  recording(office, NewHandover { kind: :assigned, editor_id: id(editor), on }, late, chens)
}

fn assign_on(editor: Str, on: Date) { margo().send(assigning(margo(), editor, on)) }

fn handing_back(writer: Str, on: Date) -> ExportCall<()> {
  recording(signed_in(writer), NewHandover { kind: :handed_back, on }, late, chens)
}

fn hand_back(writer: Str, on: Date) { signed_in(writer).send(handing_back(writer, on)) }

// The entries of Chen's lines, from the top.
fn order() -> List<Int> {
  sheet_of(margo(), chens).lines.map(line => line.entry_number)
}

test "an editor isn't assigned twice on the day of a handing back, unless she hands it back too" {
  on = each(june(1), may(20))
  with_three_papers(() => {
    (moira, _) = invited("Moira", :managing_editor)
    hand_back(each("edwin", "admin"), on)
    moira.send(assigning(moira, "florence", on))
    expect refusal(margo(), assigning(margo(), "florence", on)) == already
    expect sheet_of(margo(), chens).history.size == 4

    hand_back("florence", on)
    assign_on("florence", on)
    expect order() == [1, 2, 3, 4, 5, 6]
  })
}

test "of two managing editors who assign her at once, one is refused, and again when she retries" {
  with_three_papers(() => {
    offices = [margo(), invited("Moira", :managing_editor).0]
    hand_back("edwin", june(1))
    sent = offices.map(office => assigning(office, "florence", june(1)))
    statuses = tasks.map_index(2, at => offices[at].post_call(sent[at]).status())
    expect statuses.count(status => status == 200) == 1
    for office in offices {
      expect refusal(office, assigning(office, "florence", june(1))) == already
    }

    expect order() == [1, 2, 3, 4]
  })
}

test "nor does a second handing back, or a correction, go above the line that it repeats" {
  with_three_papers(() => {
    assign_on("florence", june(1))
    hand_back("florence", june(1))
    expect refusal(margo(), handing_back("admin", june(1))).contains("doesn't fit")

    for editor in ["edwin", "florence"] { assign_on(editor, june(1)) }
    to_edwin = correcting(margo(), 6, june(1), editor_id: id("edwin"), number: chens)
    expect refusal(margo(), to_edwin) == already
  })
}

test "nor is her assignment entered again for an earlier day, above the handing back" {
  with_three_papers(() => {
    hand_back("edwin", may(20))
    assign_on("florence", may(22))
    expect refusal(margo(), assigning(margo(), "florence", may(20)))
      .starts_with("“Assigned to an editor” on 22 May 2027 would then make no sense.")
    expect refusal(margo(), assigning(margo(), "florence", may(19))) == already_assigned

    to_her = NewLine { kind: :assigned, on: may(19), editor_id: id("florence") }
    moved_up = [
      adding(1, NewLine { ..to_her, on: may(20) }),
      Touch { line: :added(1), act: :move_above(:entry(3)) },
    ]
    expect refusal(margo(), saving(margo(), moved_up, late, chens)).ends_with(already_assigned)
    expect refusal(margo(), saving(margo(), [adding(1, to_her)], late, chens))
      .ends_with(already_assigned)

    // She may really have had it for a while.
    back_to_him = adding(2, NewLine { ..to_her, editor_id: id("edwin") })
    margo().send(saving(margo(), [adding(1, to_her), back_to_him], late, chens))
    expect order() == [1, 2, 5, 6, 3, 4]
  })
}

test "nor for its own day, if that would change who handed the paper back later" {
  with_three_papers(() => {
    for editor in ["florence", "edwin"] { assign_on(editor, may(10)) }
    hand_back(each("edwin", "admin"), may(20))
    expect refusal(margo(), assigning(margo(), "florence", may(10))) == already_assigned
  })
}

test "an assignment that was forgotten still goes above what the office recorded for her" {
  on = each(may(10), may(20))
  with_three_papers(() => {
    hand_back("admin", may(20))
    for kind in [Kind.sent_back, :resubmitted] {
      record(margo(), NewHandover { kind, on: may(21) }, late, chens)
    }

    assign_on("florence", may(22))
    assign_on("florence", on)
    expect order() == [1, 2, 7, 3, 4, 5, 6]
  })
}

// This is one of README.md's limits.
test "a late assignment of a new editor isn't a repeat, and goes above another's handing back" {
  with_three_papers(() => {
    hand_back("edwin", may(20))
    assign_on("florence", may(10))
    expect order() == [1, 2, 4, 3]
    expect row(margo(), chens).position.desk == :office
    expect days_of(margo(), chens) == [16, 76, 0, 0]
  })
}

// ## Any handover, on any slip

type Move = to_ed | to_flo | hand_back | take_back | decide | send | report | next_day
type DaysBefore = Int where 0 <= it <= 2

// Who had the paper at each handing back or decision, by its entry. Rule 6 is that an editor who
// wrote one had it.
fn returners(shown: Sheet) -> Map<Int, Text> {
  var editor = Text(""), had_it = Map<Int, Text>()
  for line in shown.lines {
    if line.kind is :assigned { editor = line.detail }
    if line.kind is not :handed_back | :decided { continue }
    if shown.history[line.entry_number - 1].capacity is :editor { expect line.by == editor }
    had_it[line.entry_number] = editor
  }

  had_it
}

// Each is recorded as it happens, and a decision goes round to a new version.
fn make(move: Move, cast: Journal, flo: TestClient, flo_id: Text) {
  editor = if row(cast.office).editor == "Flo" { flo } else { cast.ed }
  steps: List<(TestClient, Kind)> = match move {
    :to_ed | :to_flo => [(cast.office, :assigned)]
    :hand_back => [(editor, :handed_back)]
    :take_back => [(cast.office, :handed_back)]
    :decide => [(editor, :decided), (cast.office, :letter_sent), (cast.ann, :resubmitted)]
    :send => [(editor, :sent_for_review)]
    :report => [(editor, :reported)]
    :next_day => return wait_days(1)
  }

  editor_id = if move is :to_flo { flo_id } else { cast.ed_id }
  for (writer, kind) in steps {
    new = NewHandover {
      kind,
      editor_id,
      reviewer_ids: [cast.rae_id],
      seat: 1,
      decision: :minor_revision,
    }

    if sheet_of(cast.office).offers.next.has(kind) { _ = writer.post_call(recording(writer, new)) }
  }
}

test "a repeat never goes above its original, or has someone return a paper that they didn't have" (
  moves: [Move; 12],
  repeats: [(u8, DaysBefore, Bool); 8],
) {
  set_time_limit(5m)
  play(() => {
    (cast, (flo, flo_id)) = (submitted(), invited("Flo", :editor))
    for move in moves { make(move, cast, flo, flo_id) }

    office = cast.office
    for (choice, days_before, is_in_draft) in repeats {
      before = sheet_of(office)
      SheetLine { kind, on: first_on, detail, decision, .. } =
        before.lines[Int(choice) % before.lines.size]
      on = first_on.plus_days(-days_before) else first_on
      editor_id = if detail == "Flo" { flo_id } else { cast.ed_id }
      call = if is_in_draft {
        saving(office, [
          adding(1, NewLine { kind, on, editor_id, reviewer_id: cast.rae_id, decision }),
        ])
      } else {
        recording(
          office,
          NewHandover { kind, on, editor_id, reviewer_ids: [cast.rae_id], seat: 1, decision },
          late,
        )
      }

      if office.post_call(call).status() != 200 { continue }
      after = sheet_of(office)
      had_it = returners(after)
      if days_before == 0 {
        expect returners(before).all((entry, name) => had_it[entry] == name)
      }

      alike =
        after.lines.filter(line => line.kind == kind and line.on == on and line.detail == detail)
      expect alike.last()?.entry_number == after.history.size
    }
  })
}
