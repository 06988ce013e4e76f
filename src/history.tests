// Corrections and the history, through the page.
import test_tabs { css }
import server/scenarios
import ./corrections { correcting }
import ./handovers { NewHandover }
import ./journal { in_review, record, row, sheet_of }
import ./main { play }
import ./offers { open_slip }
import ./sheet { half_reviewed }
import ./people

with scenarios, test_tabs

test "the office corrects a day, and the slip and its history both keep the earlier one" {
  play(() => {
    tab = open_slip(half_reviewed().office)
    tab.click("Change entry 2")
    expect tab.value("Day it happened") == "2027-03-03"
    tab.type("Day it happened", "2027-03-05")
    tab.type("Reason", "The day was wrong")
    tab.type("Note", "See my email")
    tab.click("Save the correction")
    expect tab.texts(css(".charged")) == ["4", "1", "15", "0", "20"]
    expect tab.texts(css("td del")) == ["Assigned to an editor: Ed, 3 Mar 2027"]
    expect tab.texts(css("td.written"))[1] == "21 Mar 2027, Managing Editor Corrected"

    tab.click("History (6)")
    expect tab.texts(css(".history li:first-child :is(span, p, blockquote)")) == [
      "6",
      "21 Mar 2027",
      "Managing Editor (office)",
      "Corrected entry 2",
      "Assigned to an editor: Ed, 3 Mar 2027",
      "Assigned to an editor: Ed, 5 Mar 2027",
      "Why: The day was wrong",
      "See my email",
    ]
    expect tab.texts(css(".says"))[4]
      == "Assigned to an editor: Ed, 3 Mar 2027 (changed by entry 6)"
  })
}

test "an editor can change only their own lines, and strikes one out" {
  play(() => {
    tab = open_slip(half_reviewed().ed)
    expect not tab.is_visible("Change entry 2") and tab.count(css("td button")) == 3
    tab.click("Change entry 5")
    tab.click("Strike it out")
    tab.type("Reason", "It didn't happen")
    tab.click("Strike out the line")
    expect tab.texts(css(".custody dd"))[0] == "Rae and Sol"
    tab.click("History (6)")
    expect tab.texts(css(".history del")) == ["Report returned: Rae, 11 Mar 2027"]
  })
}

test "an open form doesn't overwrite someone else's correction of the same line" {
  play(() => {
    cast = half_reviewed()
    tab = open_slip(cast.office)
    tab.click("Change entry 5")
    tab.type("Day it happened", "2027-03-09")
    tab.type("Reason", "The day was wrong")
    cast.ed.send(correcting(cast.ed, 5, 12))
    tab.click("Save the correction")
    expect tab.has_text(css("dialog"), "changed since")
    tab.click("Save the correction")
    expect tab.has_text(css("dialog"), "has been changed or struck out")
    expect row(cast.rae).position.since.day == 12
  })
}

test "a managing editor who reviews a paper doesn't sign her name for its author to read" {
  play(() => {
    cast = in_review()
    cast.office.send(Server.people.set_role(cast.rae_id, :managing_editor))
    expect row(cast.rae).position.is_mine and not row(cast.office).position.is_mine
    record(cast.rae, NewHandover { kind: :reported, seat: 1 })
    expect sheet_of(cast.ed).history[4].by == "Rae"
    expect sheet_of(cast.ann).history[4].by == "The office"
    expect sheet_of(cast.ann).lines[4].by == "The office"
  })
}

test "what was typed for one line isn't offered for another" {
  play(() => {
    tab = open_slip(half_reviewed().office)
    tab.click("Change entry 4")
    tab.type("Day it happened", "2027-03-09")
    tab.type("Note", "About Sol")
    tab.click("Cancel")
    tab.click("Change entry 5")
    expect tab.value("Day it happened") == "2027-03-11" and tab.value("Note") == ""
  })
}
