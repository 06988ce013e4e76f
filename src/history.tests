// Corrections and the history, through the page.
import test_tabs { css }
import server/scenarios
import ./corrections { Correction }
import ./draft { Touch }
import ./handovers { NewHandover }
import ./main { play }
import ./people { invited }
import ./register
import ./writing { Why }
import ./testing/days { march }
import ./testing/pages { open_slip }
import ./testing/starts { half_reviewed, in_review }
import ./testing/steps { correcting, record, row, saving, sheet_of }
import ./testing/touches { moving_above, redating, striking_out }

with scenarios, test_tabs

test "the office corrects a day, and the slip and its history both keep the earlier one" {
  play(() => {
    tab = open_slip(half_reviewed().office)
    tab.click("Change entry 2")
    expect tab.value("Day it happened") == "2027-03-03"
    tab.type("Day it happened", "2027-03-05")
    tab.type("Reason", "The day was wrong")
    tab.type("Note", "See my email")
    tab.click("Save the correction")
    expect tab.texts(css(".charged")) == ["4", "1", "15", "0", "20"]
    expect tab.texts(css("td del")) == ["Assigned to an editor: Ed, 3 Mar 2027"]
    expect tab.texts(css("td.written"))[1] == "21 Mar 2027, Managing Editor Corrected"

    tab.click("History (6)")
    expect tab.texts(css(".history li:first-child :is(span, p, blockquote)")) == [
      "6",
      "21 Mar 2027",
      "Managing Editor (office)",
      "Corrected entry 2",
      "Assigned to an editor: Ed, 3 Mar 2027",
      "Assigned to an editor: Ed, 5 Mar 2027",
      "Why: The day was wrong",
      "See my email",
    ]
    expect tab.texts(css(".says"))[4]
      == "Assigned to an editor: Ed, 3 Mar 2027 (changed by entry 6)"
  })
}

test "an editor can change only their own lines, and strikes one out" {
  play(() => {
    tab = open_slip(half_reviewed().ed)
    expect not tab.is_visible("Change entry 2") and tab.count(css("td button")) == 3
    tab.click("Change entry 5")
    tab.click("Strike it out")
    tab.type("Reason", "It didn't happen")
    tab.click("Strike out the line")
    expect tab.texts(css(".custody dd"))[0] == "Rae and Sol"
    tab.click("History (6)")
    expect tab.texts(css(".history del")) == ["Report returned: Rae, 11 Mar 2027"]
  })
}

test "an open form doesn't overwrite someone else's correction of the same line" {
  play(() => {
    cast = half_reviewed()
    tab = open_slip(cast.office)
    tab.click("Change entry 5")
    tab.type("Day it happened", "2027-03-09")
    tab.type("Reason", "The day was wrong")
    cast.ed.send(correcting(cast.ed, 5, march(12)))
    tab.click("Save the correction")
    expect tab.has_text(css("dialog"), "changed since")
    tab.click("Save the correction")
    expect tab.has_text(css("dialog"), "has been changed or struck out")
    expect row(cast.rae).position.since.day == 12
  })
}

test "a managing editor who reviews a paper doesn't sign her name for its author to read" {
  play(() => {
    cast = in_review()
    cast.office.send(Server.people.set_role(cast.rae_id, :managing_editor))
    expect row(cast.rae).position.is_mine and not row(cast.office).position.is_mine
    record(cast.rae, NewHandover { kind: :reported, seat: 1 })
    expect sheet_of(cast.ed).history[4].by == "Rae"
    expect sheet_of(cast.ann).history[4].by == "The office"
    expect sheet_of(cast.ann).lines[4].by == "The office"
  })
}

test "what was typed for one line isn't offered for another" {
  play(() => {
    tab = open_slip(half_reviewed().office)
    tab.click("Change entry 4")
    tab.type("Day it happened", "2027-03-09")
    tab.type("Note", "About Sol")
    tab.click("Cancel")
    tab.click("Change entry 5")
    expect tab.value("Day it happened") == "2027-03-11" and tab.value("Note") == ""
  })
}

fn history_tab(person: scenarios.TestClient) -> test_tabs.BrowserTab {
  person.open_tab("/manuscripts/MS-0001?side=history")
}

test "each set is grouped, and a moved line says so, but a reviewer is shown no grouping" {
  play(() => {
    cast = half_reviewed()
    reordering = [moving_above(4, 3), redating(2, march(4))]
    cast.office.send(saving(cast.office, reordering, Why { reason: :wrong_order }))
    cast.office.send(saving(cast.office, [striking_out(5)]))
    for person in [cast.office, cast.ann] {
      tab = history_tab(person)
      expect tab.texts(css(".together > p"))
        == ["Saved together: 1 entry", "Saved together: 2 entries"]
      expect tab.texts(css(".together .serial")) == ["8", "7", "6"]
      expect tab.texts(css(".together .content .eyebrow"))
        == ["Struck out entry 5", "Moved entry 4 within its day", "Corrected entry 2"]
    }

    slip = open_slip(cast.office)
    expect slip.texts(css("td.what"))[2..] == ["Sent for review: Sol", "Sent for review: Rae"]
    expect slip.texts(css("td.written"))[2..]
      == ["21 Mar 2027, Managing Editor Moved", "6 Mar 2027, Ed"]

    sol = history_tab(cast.sol)
    expect sol.texts(css(".history li:first-child p")) == [
      "Moved entry 1 within its day",
      "Sent for review: You, 6 Mar 2027",
      "Why: The order was wrong",
    ]
    expect sol.count(css(".together")) == 0 and history_tab(cast.rae).count(css(".together")) == 0
  })
}

test "a line that's both corrected and moved says both" {
  play(() => {
    cast = in_review()
    ((_, flo_id), (_, gus_id)) = (invited("Flo", :editor), invited("Gus", :editor))
    record(cast.office, NewHandover { kind: :assigned, editor_id: flo_id })
    to_gus = Touch {
      line: :entry(5),
      act: :correct(Correction { on: march(6), editor_id: gus_id }),
    }

    cast.office.send(saving(cast.office, [to_gus, moving_above(5, 3)]))
    expect history_tab(cast.office).texts(css(".together .content p"))[..3] == [
      "Corrected and moved entry 5 within its day",
      "Assigned to an editor: Flo, 6 Mar 2027",
      "Assigned to an editor: Gus, 6 Mar 2027",
    ]
  })
}

test "an author is told who saved a set, unless any of it is about a review" {
  play(() => {
    cast = half_reviewed()
    cast.office.send(saving(cast.office, [redating(2, march(4))]))
    cast.office.send(saving(cast.office, [redating(1, march(2)), striking_out(5)]))
    copy_for_her =
      cast.office.send(Server.register.slip("MS-0001", none, true)).sheet else panic("it's there")
    for shown in [sheet_of(cast.ann), copy_for_her] {
      expect shown.history[5..].map(entry => copy entry.by)
        == ["Managing Editor", "The office", "The office"]
      expect shown.lines[..2].map(line => copy line.by) == ["The office", "Managing Editor"]
    }
  })
}
