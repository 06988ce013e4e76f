// Who is said to have written a line, when a reviewer has been made the paper's editor.
import calls { ExportCall }
import test_tabs { css }
import time { Date }
import server/scenarios { TestClient }
import ../share/kinds { Kind }
import ./account { signed_in }
import ./draft { NewLine }
import ./handovers { NewHandover }
import ./main { play }
import ./register
import ./summary { Capacity }
import ./people
import ./manuscripts
import ./testing/casts { id, margo }
import ./testing/days { june, march, may, wait_days }
import ./testing/pages { open_draft }
import ./testing/starts { chens, submitted, tides, with_three_papers }
import ./testing/steps {
  assign, correcting, days_of, late, record, recording, refusal, saving, send_for_review, sheet_of,
  striking,
}
import ./testing/touches { adding, moving_below, redating, striking_out }

with scenarios, test_tabs

const use_the_single_form: Str = "A draft can't record or change your own report or declining. Use the single form on the slip, which doesn't give your name."

// Who wrote Chen's entries from this one on. His slip, its history and the author's copy agree.
fn signatures_from(number: Int) -> List<(Text, Capacity)> {
  his = sheet_of(signed_in("chen"), chens)
  printed = margo().send(Server.register.slip(chens, none, true)).sheet else panic("it has a slip")
  expect printed.history == his.history and printed.lines == his.lines
  expect his.lines.all(line => line.by == his.history[line.entry_number - 1].by)
  his.history[number - 1..].map(entry => (copy entry.by, entry.capacity))
}

// Chen's paper goes to Florence and Timur, and then she's made its editor, in entries 3 to 5.
fn made_editor() -> TestClient {
  send_for_review(signed_in("edwin"), chens, ["florence", "timur"])
  assign(chens, "florence")
  signed_in("florence")
}

test "an editor's own report or declining reads as any reviewer's does" {
  kind = each(Kind.reported, Kind.declined)
  with_three_papers(() => {
    record(made_editor(), NewHandover { kind, seat: 1 }, number: chens)
    record(signed_in("timur"), NewHandover { kind }, number: chens)
    expect signatures_from(6) == [("Reviewer 1", :reviewer), ("Reviewer 2", :reviewer)]
  })
}

test "what she records for another reviewer, or as its editor, has her name" {
  with_three_papers(() => {
    florence = made_editor()
    record(florence, NewHandover { kind: :reported, seat: 2 }, number: chens)
    record(florence, NewHandover { kind: :recalled, seat: 1 }, number: chens)
    expect signatures_from(6) == [("Florence", :editor), ("Florence", :editor)]
  })
}

test "she corrects a report from before she was its editor in the single form, and not in a draft" {
  with_three_papers(() => {
    (edwin, florence) = (signed_in("edwin"), signed_in("florence"))
    sending = NewHandover { kind: :sent_for_review, reviewer_ids: [id("florence")], on: may(3) }
    record(edwin, sending, late, chens)
    record(florence, NewHandover { kind: :reported, on: may(20) }, late, chens)
    assign(chens, "florence")

    tab = open_draft(florence, chens)
    tab.click("Correct entry 4")
    tab.type("Day it happened", "2027-05-18")
    tab.click("Change the draft")
    expect tab.texts(css(".misfit .problem")) == ["Doesn't fit. {use_the_single_form}"]
    tab.click("Cancel the draft")

    tab.click("Change entry 4")
    tab.type("Day it happened", "2027-05-18")
    tab.type("Reason", "The day was wrong")
    tab.click("Save the correction")
    expect signatures_from(6) == [("Reviewer 1", :reviewer)]
    expect sheet_of(signed_in("chen"), chens).history[5].deed is :corrected
    expect days_of(margo(), chens) == [4, 73, 15, 0]
  })
}

test "she enters her report for any day that she had it, and corrects it and strikes it out" {
  with_three_papers(() => {
    sending = NewHandover { kind: :sent_for_review, reviewer_ids: [id("florence")], on: may(3) }
    record(signed_in("edwin"), sending, late, chens)
    assign(chens, "florence")

    florence = signed_in("florence")
    report = NewHandover { kind: :reported, seat: 1, on: each(may(20), june(1)) }
    record(florence, report, late, chens)
    florence.send(correcting(florence, 5, may(18), number: chens))
    florence.send(striking(florence, 6, chens))
    expect signatures_from(5) == List.filled(3, (Text("Reviewer 1"), Capacity.reviewer))
  })
}

test "a draft refuses her any change to her own report, but not the office" {
  with_three_papers(() => {
    florence = made_editor()
    hers = NewLine { kind: each(:reported, :declined), on: june(1), reviewer_id: id("florence") }
    expect refusal(florence, saving(florence, [adding(1, hers)], late, chens))
      .ends_with(use_the_single_form)

    record(florence, NewHandover { kind: hers.kind, seat: 1 }, number: chens)
    florence.send(
      saving(florence, [adding(1, NewLine { ..hers, reviewer_id: id("timur") })], late, chens)
    )
    for touch in [striking_out(6), moving_below(6, 7), redating(6, may(31))] {
      expect refusal(florence, saving(florence, [touch], late, chens))
        .ends_with(use_the_single_form)
    }

    // Once the office has changed it, it's no longer hers.
    margo().send(saving(margo(), [moving_below(6, 7)], late, chens))
    expect refusal(florence, striking(florence, 8, chens)).starts_with("That line isn't yours")
  })
}

// ## Whatever a reviewer does

type Deed = report | decline | correct | strike | add_in_draft | strike_in_draft
type DaysAgo = Int where 0 <= it <= 4

fn call_for(deed: Deed, on: Date, reviewer: TestClient, id: Text, number: Str) -> ExportCall<()> {
  last_answer = sheet_of(reviewer, number).lines.last_where(it => it.kind is :reported | :declined)
  entry_number = last_answer?.entry_number else 0
  match deed {
    :report => recording(reviewer, NewHandover { kind: :reported, on, seat: 1 }, late, number)
    :decline => recording(reviewer, NewHandover { kind: :declined, on, seat: 1 }, late, number)
    :correct => correcting(reviewer, entry_number, on, number: number)
    :strike => striking(reviewer, entry_number, number)
    :add_in_draft =>
      saving(reviewer, [adding(1, NewLine { kind: :reported, on, reviewer_id: id })], late, number)
    :strike_in_draft => saving(reviewer, [striking_out(entry_number)], late, number)
  }
}

// Rule 8. Rae is made the editor of both of Ann's papers, and is the reviewer of only the first.
test "an author can't tell a reviewer who is made the editor from one who isn't" (
  deeds: [(Deed, DaysAgo); 8],
  turn: u8,
) {
  set_time_limit(5m)
  play(() => {
    cast = submitted()
    cast.office.send(Server.people.set_role(cast.rae_id, :editor))
    twin = cast.ann.send(Server.manuscripts.submit("Tides", ""))
    papers = [(Text(tides), cast.rae, cast.rae_id), (twin, cast.sol, cast.sol_id)]
    for (number, _, id) in papers {
      record(cast.office, NewHandover { kind: :assigned, editor_id: cast.ed_id }, number: number)
      record(cast.ed, NewHandover { kind: :sent_for_review, reviewer_ids: [id] }, number: number)
    }

    wait_days(5)
    for index, (deed, days_ago) in deeds {
      for (number, reviewer, id) in papers {
        if index == Int(turn) % 4 {
          taking_over = NewHandover { kind: :assigned, editor_id: cast.rae_id, on: march(4) }
          record(cast.office, taking_over, late, number)
        }

        _ = reviewer.post_call(call_for(deed, march(6 - days_ago), reviewer, id, number))
      }

      expect sheet_of(cast.ann).history == sheet_of(cast.ann, twin).history
    }
  })
}
