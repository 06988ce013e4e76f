// Making several changes, through the page.
import test_tabs { BrowserTab, css, role }
import server/scenarios { wait }
import ./account { signed_in }
import ./handovers { NewHandover }
import ./main { play }
import ./people { invited }
import ./writing { Why }
import ./testing/casts { margo }
import ./testing/days { april, march }
import ./testing/pages { open_draft, open_slip }
import ./testing/starts { half_reviewed, in_review, on_the_first_of_june }
import ./testing/steps { correcting, days_of, record, row, sheet_of }

with scenarios, test_tabs

fn add(tab: BrowserTab, what: Str, day: Str) {
  tab.click("Add a handover")
  tab.type("What happened", what)
  tab.type("Day it happened", day)
  tab.click("Add to the draft")
}

fn correct(tab: BrowserTab, number: Int, field: Str, value: Str) {
  tab.click("Correct entry {number}")
  tab.type(field, value)
  tab.click("Change the draft")
}

fn save(tab: BrowserTab, reason: Str = "Found in the email") {
  tab.type("Reason", reason)
  tab.click("Save the changes")
}

fn marked(tab: BrowserTab) -> List<Text> { tab.texts(css(".misfit .says")) }

fn count(tab: BrowserTab) -> Text { tab.texts(css(".count"))[0] }

fn verdict(tab: BrowserTab) -> Text { tab.texts(css(".verdict"))[0] }

test "the letter is marked until it's corrected with its decision" {
  on_the_first_of_june(() => {
    tab = open_draft(margo())
    correct(tab, 7, "Decision", "Major revision")
    expect marked(tab) == ["Decision letter sent: Minor revision"]
    expect verdict(tab) == "See entry 8. The letter has to give the editor's decision."
    correct(tab, 8, "Decision", "Major revision")
    expect marked(tab).is_empty() and count(tab) == "Draft: 2 changes"
    save(tab, "The decision was wrong")

    expect tab.address() == "/manuscripts/MS-0001"
    expect tab.texts(css(".charged")) == ["10", "16", "30", "36", "92"]
    expect tab.texts(css("td.written"))[8] == "20 May 2027, Annika"
    tab.click("History (12)")
    expect tab.texts(css(".together .serial")) == ["12", "11"]
  })
}

test "a forgotten round is added, and gives the days that the draft showed" {
  on_the_first_of_june(() => {
    tab = open_draft(margo())
    add(tab, "New version submitted", "2027-03-04")
    expect marked(tab) == ["New version submitted"] and tab.count(css(".result dd")) == 0
    add(tab, "Sent back for fixes", "2027-03-02")
    expect tab.texts(css(".result dd"))
      == ["8 today 10", "16 today 16", "30 today 30", "38 today 36"]
    expect verdict(tab) == "It would be with: Edwin, since 24 May 2027"
    expect days_of(signed_in("annika")) == [10, 16, 30, 36]

    correct(tab, 5, "Day it happened", "2027-03-28")
    expect count(tab) == "Draft: 3 changes"
    correct(tab, 5, "Day it happened", "2027-03-30")
    expect count(tab) == "Draft: 2 changes"
    save(tab)
    expect sheet_of(margo()).history.size == 12 and days_of(margo()) == [8, 16, 30, 38]
  })
}

test "the office puts a hand-back above the same day's assignment, which the new editor can't" {
  on_the_first_of_june(() => {
    (office, dunes) = (margo(), "MS-0002")
    florence = open_draft(signed_in("florence"), dunes)
    add(florence, "Handed back to the office", "2027-03-20")
    florence.click("Move new line 1 up")
    expect verdict(florence) == "See new line 1. You weren't its editor then. Ask the office."
    save(florence, "The order was wrong")
    expect florence.has_text(css(".form-error"), "You weren't its editor then.")
    expect sheet_of(office, dunes).history.size == 3 and count(florence) == "Draft: 1 change"

    record(
      office,
      NewHandover { kind: :handed_back, on: march(20) },
      Why { reason: :not_written },
      dunes,
    )
    expect days_of(office, dunes) == [77, 15, 0, 0] and row(office, dunes).position.desk == :office
    tab = open_draft(office, dunes)
    tab.click("Move entry 4 up")
    expect verdict(tab) == "It would be with: Florence, since 20 Mar 2027"
    save(tab, "The order was wrong")
    expect sheet_of(office, dunes).history.size == 5 and days_of(office, dunes) == [4, 88, 0, 0]
    expect tab.texts(css(".custody dd"))[..2] == ["Florence", "20 Mar 2027, 73 days"]
  })
}

test "a draft outlives a change to its slip, and drops its own change to that line" {
  on_the_first_of_june(() => {
    (tab, edwin) = (open_draft(margo()), signed_in("edwin"))
    correct(tab, 7, "Decision", "Major revision")
    correct(tab, 8, "Decision", "Major revision")
    edwin.send(correcting(edwin, 7, april(13)))
    wait(each(0s, 10s))  // The page may or may not have heard of it.
    save(tab)
    expect tab.has_text(css(".form-error"), "changed") and sheet_of(edwin).history.size == 11
    expect tab.texts(css(".dropped")) == [
      "Someone has since changed “Decision made: Minor revision, 12 Apr 2027”, so this draft has dropped your change to it.",
    ]
    expect marked(tab) == ["Decision letter sent: Major revision"]

    wait(1s)
    correct(tab, 11, "Decision", "Major revision")
    tab.click("Save the changes")
    expect sheet_of(edwin).history.size == 13
    expect sheet_of(edwin).history[11].says == "Decision made: Major revision, 13 Apr 2027"
  })
}

test "a draft can be saved though lines that it had only shuffled have been replaced" {
  play(() => {
    cast = half_reviewed()
    tab = open_draft(cast.office)
    for button in ["Move entry 3 down", "Move entry 4 down", "Strike out entry 5"] {
      tab.click(button)
    }

    correct(tab, 4, "Day it happened", "2027-03-07")
    cast.ed.send(correcting(cast.ed, 3, march(5)))
    cast.ed.send(correcting(cast.ed, 4, march(8)))
    save(tab)
    wait(1s)
    tab.click("Save the changes")
    expect sheet_of(cast.ed).history[7..].map(entry => entry.replaces) == [some(5)]
  })
}

test "a draft that still fits is refused once when its slip changes, and then saved" {
  play(() => {
    cast = half_reviewed()
    tab = open_draft(cast.office)
    correct(tab, 2, "Day it happened", "2027-03-02")
    record(cast.sol, NewHandover { kind: :reported })
    wait(each(0s, 10s))
    save(tab)
    expect sheet_of(cast.ed).history.size == 6 and tab.count(css(".dropped")) == 0
    expect verdict(tab) == "It would be with: Ed, since 21 Mar 2027"
    wait(1s)
    tab.click("Save the changes")
    expect sheet_of(cast.ed).history.size == 7
  })
}

test "a reviewer who is new in the draft can report in it, on a slip that's closed" {
  play(() => {
    (cast, (tam, _)) = (half_reviewed(), invited("Tam"))
    record(cast.ann, NewHandover { kind: :withdrawn })
    tab = open_draft(cast.ed)
    expect not tab.is_visible("Correct entry 2") and not tab.is_visible("Strike out entry 6")
    tab.click("Add a handover")
    tab.type("What happened", "Sent for review")
    tab.type("Day it happened", "2027-03-04")
    tab.click("Add to the draft")
    expect tab.is_visible("Choose at least one reviewer.")
    tab.type("Reviewers", "Tam")
    tab.click(role(:option, "Tam (tam@example.com) No reviews out"))
    tab.click("Add to the draft")

    tab.click("Add a handover")
    tab.type("What happened", "Report returned")
    tab.type("Reviewer", "Tam")
    tab.type("Day it happened", "2027-03-05")
    tab.click("Add to the draft")
    expect verdict(tab) == "It would be closed: Withdrawn, since 21 Mar 2027"
    save(tab)
    expect row(tam).position.status == "Report returned"
  })
}

test "any change can be taken back, and cancelling leaves no trace" {
  play(() => {
    office = half_reviewed().office
    before = sheet_of(office)
    tab = open_draft(office)
    at_first = tab.texts(css(".draft li"))
    for button in [
      "Move entry 3 down", "Move entry 4 down", "Move entry 4 up", "Strike out entry 5",
    ] {
      tab.click(button)
    }

    add(tab, "Withdrawn", "2027-03-20")
    correct(tab, 2, "Day it happened", "2027-03-02")
    expect tab.texts(css(".draft .flag")) == ["Corrected", "Moved", "Struck out", "Added"]
    for name in ["entry 4", "entry 2", "new line 1", "entry 5"] {
      tab.click("Take back the change to {name}")
    }

    expect tab.texts(css(".draft li")) == at_first and count(tab) == "Draft: 0 changes"

    tab.click("Strike out entry 5")
    tab.type("Note", "Never mind")
    tab.click("My desk")
    expect tab.address().ends_with("/draft")  // It asked, and was told to stay.
    tab.click("Cancel the draft")
    tab.click("Make several changes")
    expect count(tab) == "Draft: 0 changes" and tab.value("Note") == ""
    expect sheet_of(office) == before
  })
}

test "only the office and the editor are offered a draft" {
  play(() => {
    cast = in_review()
    for person in [cast.ann, cast.rae] {
      tab = open_slip(person)
      expect not tab.is_visible("Make several changes")
      tab.visit("/manuscripts/MS-0001/draft")
      expect tab.is_visible("Only the office and its editor can make several changes.")
    }
  })
}

test "a change that the draft hasn't shown yet can't be saved" {
  play(() => {
    tab = open_draft(half_reviewed().office)
    tab.set_network(:offline)
    tab.click("Strike out entry 5")
    expect count(tab) == "Draft: 0 changes" and tab.is_disabled("Save the changes")
    tab.set_network(:ok)
    wait(20s)
    expect count(tab) == "Draft: 1 change" and tab.is_enabled("Save the changes")
  })
}

fn tab_to(tab: BrowserTab, target: Str) {
  for _ in 0..40 {
    if tab.is_focused(target) { return }
    tab.press("tab")
  }

  expect tab.is_focused(target)
}

test "a draft is made and saved by keyboard on a phone" {
  play(() => {
    cast = half_reviewed()
    tab = open_slip(cast.office)
    tab.resize(360, 700)
    tab_to(tab, "Make several changes")
    tab.press("enter")

    // The focus stays with a line as it moves, and in its row when its button goes.
    tab_to(tab, "Move entry 3 down")
    tab.press("enter")
    expect tab.is_focused("Move entry 3 down")
    tab_to(tab, "Strike out entry 5")
    tab.press("enter")
    tab.press("tab")
    expect tab.is_focused("Take back the change to entry 5")

    expect not tab.overflows_horizontally(css(".draft"))
    expect tab.bounding_boxes(css(".draft button")).all(box => box.x + box.width <= 360.0)
    result = tab.bounding_box(css(".result"))
    expect result.y >= 0.0
      and not result.overlaps(tab.bounding_box("Take back the change to entry 5"))

    tab.type("Reason", "The order was wrong")
    tab_to(tab, "Save the changes")
    tab.press("enter")
    expect sheet_of(cast.ed).history[5..].map(entry => entry.deed) == [:struck, :moved]
  })
}
