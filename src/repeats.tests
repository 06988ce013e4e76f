// Recording a handover that the slip already has.
import calls { ExportCall }
import tasks
import time { Date }
import server/scenarios { TestClient }
import ../share/kinds { Kind }
import ./account { signed_in }
import ./annika { id, june, margo, may, saving }
import ./corrections { Correction }
import ./draft { adding, NewLine, Touch }
import ./handovers { NewHandover }
import ./journal { record, recording, refusal, seen_by, sheet_of }
import ./people { invited }
import ./workload { chens, with_three_papers }
import ./writing { Why }

with scenarios

const late = Why { reason: :found_in_email }
const already: Str = "They were already its editor."

const takes_a_return: Str = "The slip already assigns it to them. A line here would have another editor return a paper that was theirs."

fn assigning(office: TestClient, editor: Str, on: Date) -> ExportCall<()> {
  recording(office, NewHandover { kind: :assigned, editor_id: id(editor), on }, late, chens)
}

fn assign_on(editor: Str, on: Date) { margo().send(assigning(margo(), editor, on)) }

fn handing_back(writer: Str, on: Date) -> ExportCall<()> {
  recording(signed_in(writer), NewHandover { kind: :handed_back, on }, late, chens)
}

fn hand_back(writer: Str, on: Date) { signed_in(writer).send(handing_back(writer, on)) }

// The entries of Chen's lines, from the top.
fn order() -> List<Int> {
  sheet_of(margo(), chens).lines.map(line => line.entry_number)
}

test "an editor isn't assigned twice on the day of a handing back, unless she hands it back too" {
  on = each(june(1), may(20))
  with_three_papers(() => {
    (moira, _) = invited("Moira", :managing_editor)
    hand_back(each("edwin", "admin"), on)
    moira.send(assigning(moira, "florence", on))
    expect refusal(margo(), assigning(margo(), "florence", on)) == already
    expect sheet_of(margo(), chens).history.size == 4

    hand_back("florence", on)
    assign_on("florence", on)
    expect order() == [1, 2, 3, 4, 5, 6]
  })
}

test "of two managing editors who assign her at once, one is refused, and again when she retries" {
  with_three_papers(() => {
    offices = [margo(), invited("Moira", :managing_editor).0]
    hand_back("edwin", june(1))
    sent = offices.map(office => assigning(office, "florence", june(1)))
    statuses = tasks.map_index(2, at => offices[at].post_call(sent[at]).status())
    expect statuses.count(status => status == 200) == 1
    for office in offices {
      expect refusal(office, assigning(office, "florence", june(1))) == already
    }

    expect order() == [1, 2, 3, 4]
  })
}

test "nor does a second handing back, or a correction, go above the line that it repeats" {
  with_three_papers(() => {
    assign_on("florence", june(1))
    hand_back("florence", june(1))
    expect refusal(margo(), handing_back("admin", june(1))).contains("doesn't fit")

    for editor in ["edwin", "florence"] { assign_on(editor, june(1)) }
    to_edwin = Correction { on: june(1), editor_id: id("edwin") }
    expect refusal(margo(), Server.corrections.correct(seen_by(margo(), chens), 6, to_edwin, late))
      == already
  })
}

test "nor is her assignment entered again for an earlier day, above the handing back" {
  with_three_papers(() => {
    hand_back("edwin", may(20))
    assign_on("florence", may(22))
    expect refusal(margo(), assigning(margo(), "florence", may(20)))
      .starts_with("“Assigned to an editor” on 22 May 2027 would then make no sense.")
    expect refusal(margo(), assigning(margo(), "florence", may(19))) == takes_a_return

    to_her = NewLine { kind: :assigned, on: may(19), editor_id: id("florence") }
    moved_up = [
      adding(1, NewLine { ..to_her, on: may(20) }),
      Touch { line: :added(1), act: :move_above(:entry(3)) },
    ]
    expect refusal(margo(), saving(margo(), moved_up, late, chens)).ends_with(takes_a_return)
    expect refusal(margo(), saving(margo(), [adding(1, to_her)], late, chens))
      .ends_with(takes_a_return)

    // She may really have had it for a while.
    back_to_him = adding(2, NewLine { ..to_her, editor_id: id("edwin") })
    margo().send(saving(margo(), [adding(1, to_her), back_to_him], late, chens))
    expect order() == [1, 2, 5, 6, 3, 4]
  })
}

test "an assignment that was forgotten still goes above what the office recorded for her" {
  on = each(may(10), may(20))
  with_three_papers(() => {
    hand_back("admin", may(20))
    for kind in [Kind.sent_back, :resubmitted] {
      record(margo(), NewHandover { kind, on: may(21) }, late, chens)
    }

    assign_on("florence", may(22))
    assign_on("florence", on)
    expect order() == [1, 2, 7, 3, 4, 5, 6]
  })
}
