import test_tabs { css }
import server/scenarios
import ./corrections { correcting }
import ./handovers { NewHandover }
import ./journal { march, record, sheet_of, tides }
import ./main { play }
import ./offers { open_slip }
import ./people { invited }
import ./sheet { half_reviewed }
import ./writing { Why }

with scenarios, test_tabs

test "a slip can be turned back to a day before a late entry was written" {
  play(() => {
    tab = open_slip(half_reviewed().office)
    tab.type("As it read on", "2027-03-15")
    expect tab.texts(css(".custody dd"))[0] == "Rae and Sol"
    expect tab.texts(css(".charged")) == ["2", "3", "9", "0", "14"]
    expect tab.texts(css(".past-notice strong")) == ["15 Mar 2027"]
    expect not tab.is_visible("Add a late entry") and tab.count(css("td button")) == 0

    tab.type("As it read on", "2027-03-16")
    expect tab.texts(css(".custody dd"))[0] == "Sol"
    tab.type("As it read on", "2027-02-28")
    expect tab.is_visible("There was no such slip on that day.")

    tab.click("Back to today")
    tab.click("Make a decision")
    tab.type("Decision", "Accept")
    tab.click("Record it")
    expect tab.texts(css(".stamp")) == ["Letter to be sent"]
  })
}

test "what a slip said on a past day isn't changed by anything that's written later" {
  play(() => {
    cast = half_reviewed()
    on_the_20th = Server.register.slip(tides, march(20), false)
    readers = [cast.office, cast.ann, cast.rae]
    before = readers.map(reader => reader.send(on_the_20th))

    cast.office.send(correcting(cast.office, 2, 5))
    (tam, tam_id) = invited("Tam")
    sending = NewHandover { kind: :sent_for_review, reviewer_ids: [tam_id], on: march(7) }
    record(cast.ed, sending, Why { reason: :found_in_email })
    expect readers.map(reader => reader.send(on_the_20th)) == before
    expect tam.send(on_the_20th).sheet is none
  })
}

test "a day that hasn't come shows the slip as it is today" {
  play(() => {
    ann = half_reviewed().ann
    expect ann.send(Server.register.slip(tides, march(30), false)).sheet == sheet_of(ann)
  })
}

test "the office can print the author's copy, but a reviewer can't ask for it" {
  play(() => {
    cast = half_reviewed()
    tab = open_slip(cast.office)
    tab.click("Author's copy")
    expect tab.texts(css(".custody dd"))[0] == "Reviewer 2"
    tab.click("History (5)")
    for hidden in ["Rae", "Sol"] { expect not tab.screen().contains(hidden) }

    expect cast.rae.send(Server.register.slip(tides, none, true)).sheet == sheet_of(cast.rae)
  })
}
