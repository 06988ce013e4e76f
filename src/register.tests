import test_tabs { css, role }
import server/scenarios
import ./account { signed_in }
import ./handovers { NewHandover }
import ./main { play }
import ./people { invited }
import ./samples
import ./manuscripts
import ./testing/days { march }
import ./testing/pages { open_slip }
import ./testing/starts { half_reviewed, tides }
import ./testing/steps { correcting, late, record, sheet_of }

with scenarios, test_tabs

test "a slip can be turned back to a day before a late entry was written" {
  play(() => {
    tab = open_slip(half_reviewed().office)
    tab.type("As it read on", "2027-03-15")
    expect tab.texts(css(".custody dd"))[0] == "Rae and Sol"
    expect tab.texts(css(".charged")) == ["2", "3", "9", "0", "14"]
    expect tab.texts(css(".past-notice strong")) == ["15 Mar 2027"]
    expect not tab.is_visible("Add a late entry") and tab.count(css("td button")) == 0

    tab.type("As it read on", "2027-03-16")
    expect tab.texts(css(".custody dd"))[0] == "Sol"
    tab.type("As it read on", "2027-02-28")
    expect tab.is_visible("There was no such slip on that day.")

    tab.click("Back to today")
    tab.click("Make a decision")
    tab.type("Decision", "Accept")
    tab.click("Record it")
    expect tab.texts(css(".stamp")) == ["Letter to be sent"]
  })
}

test "what a slip said on a past day isn't changed by anything that's written later" {
  play(() => {
    cast = half_reviewed()
    on_the_20th = Server.register.slip(tides, march(20), false)
    readers = [cast.office, cast.ann, cast.rae]
    before = readers.map(reader => reader.send(on_the_20th))

    cast.office.send(correcting(cast.office, 2, march(5)))
    (tam, tam_id) = invited("Tam")
    sending = NewHandover { kind: :sent_for_review, reviewer_ids: [tam_id], on: march(7) }
    record(cast.ed, sending, late)
    expect readers.map(reader => reader.send(on_the_20th)) == before
    expect tam.send(on_the_20th).sheet is none
  })
}

test "a day that hasn't come shows the slip as it is today" {
  play(() => {
    ann = half_reviewed().ann
    expect ann.send(Server.register.slip(tides, march(30), false)).sheet == sheet_of(ann)
  })
}

test "the office can print the author's copy, but a reviewer can't ask for it" {
  play(() => {
    cast = half_reviewed()
    tab = open_slip(cast.office)
    tab.click("Author's copy")
    expect tab.texts(css(".custody dd"))[0] == "Reviewer 2"
    tab.click("History (5)")
    for hidden in ["Rae", "Sol"] { expect not tab.screen().contains(hidden) }

    expect cast.rae.send(Server.register.slip(tides, none, true)).sheet == sheet_of(cast.rae)
  })
}

test "the register lists the longest waits first, with each one's days" {
  play(() => {
    office = signed_in("admin")
    office.send(Server.samples.load())
    tab = office.open_tab("/manuscripts")
    expect tab.is_visible("11 manuscripts: 7 waiting, 4 of them overdue")
    expect tab.texts(css(".serial"))[..3] == ["SAMPLE-05", "SAMPLE-03", "SAMPLE-07"]
    expect tab.texts(css(".waiting > span:last-child")) == ["73", "39", "29", "19", "10", "8", "2"]
    expect tab.texts(css(".age > span"))[..3] == ["171", "262", "96"]
    expect tab.is_visible(role(:img, "Days charged: Office 28, Editor 20, Reviewers 50, Author 73"))
    expect tab.attribute(css("tr:first-child .day-bar .desk-editor"), "style") == "flex-grow: 20;"

    tab.visit("/manuscripts?filter=position.desk:reviewers")
    expect tab.texts(css(".serial")) == ["SAMPLE-03", "SAMPLE-09"]
  })
}

test "the whole register can be turned back, and its links stay on that day" {
  play(() => {
    cast = half_reviewed()
    _ = cast.sol.send(Server.manuscripts.submit("Dunes", ""))
    tab = cast.office.open_tab("/manuscripts")
    expect tab.texts(css(".title")) == ["Tides", "Dunes"]
    tab.type("As it read on", "2027-03-04")
    expect tab.texts(css(".title")) == ["Tides"] and tab.texts(css(".desk small")) == ["Ed"]
    tab.click("Tides")
    expect tab.texts(css(".stamp")) == ["With the editor"]
  })
}

test "the office can search by a reviewer's name, and the author can't" {
  play(() => {
    cast = half_reviewed()
    for (person, hits) in [(cast.office, 1), (cast.ann, 0), (cast.sol, 0)] {
      expect person.open_tab("/manuscripts?search=rae").count(css(".title")) == hits
      expect person.open_tab("/manuscripts?search=tides").count(css(".title")) == 1
    }
  })
}
