import test_tabs { css }
import server/scenarios
import ./account { signed_in }
import ./handovers { NewHandover }
import ./main { play }
import ./register
import ./testing/starts { submitted }
import ./testing/steps { record, recording, refusal, row }

with scenarios, test_tabs

test "the office's desk sorts the samples into what's theirs and what to chase, worst first" {
  play(() => {
    tab = signed_in("admin").open_tab("/")
    tab.click("Load sample papers")
    expect tab.texts(css(".pile-waiting .serial")) == ["SAMPLE-08", "SAMPLE-11"]
    expect tab.texts(css(".pile-to_chase .serial")) == ["SAMPLE-07", "SAMPLE-05", "SAMPLE-03"]
    expect tab.texts(css(".badge.danger"))
      == ["3 days overdue", "15 days overdue", "13 days overdue", "11 days overdue"]
    expect tab.texts(css(".pile-to_chase .holder span:last-child"))
      == ["Tomas Lindqvist", "Amara Diallo", "Kwame Asante and Noor Haddad"]
  })
}

test "clearing the samples leaves the real slips, and they can be loaded again" {
  play(() => {
    office = submitted().office
    office.send(Server.samples.load())
    expect refusal(office, Server.samples.load()) == "The samples are already in the register."

    tab = office.open_tab("/")
    tab.click("Clear the samples")
    tab.click("Clear them")
    expect office.send(Server.register.list(none)).rows.map(it => copy it.number) == ["MS-0001"]
    office.send(Server.samples.load())
  })
}

test "the made-up people can be named on a sample, but not on a real slip" {
  play(() => {
    office = submitted().office
    office.send(Server.samples.load())
    assigning = NewHandover { kind: :assigned, editor_id: Character.ines.id() }
    expect refusal(office, recording(office, assigning)) == "Choose one of the editors."
    record(office, assigning, number: "SAMPLE-11")
    expect row(office, "SAMPLE-11").position.holder == "Inês Carvalho"
  })
}

test "README.md's walk through the samples goes as it says" {
  play(() => {
    tab = signed_in("admin").open_tab("/")
    tab.click("Load sample papers")
    tab.click("Register")
    tab.click("Why do oyster reefs fail? Forty restorations revisited")
    expect tab.texts(css(".custody dd"))[0] == "Kwame Asante and Noor Haddad"
    tab.click("Return the report")
    tab.type("Reviewer", "Kwame Asante")
    tab.click("Record it")
    expect tab.texts(css(".custody dd"))[0] == "Noor Haddad"

    tab.click("Change entry 17")
    tab.type("Day it happened", "2027-01-29")
    tab.type("Reason", "The day was wrong")
    tab.click("Save the correction")
    expect tab.texts(css("td del")).last() == "Sent for review: Noor Haddad, 5 Feb 2027"

    tab.type("As it read on", "2027-02-28")
    expect tab.texts(css(".custody dd"))[0] == "Kwame Asante and Noor Haddad"
    expect tab.texts(css("td.happened")).last() == "5 Feb 2027"
    tab.click("Back to today")
    expect tab.texts(css(".custody dd"))[..2] == ["Noor Haddad", "29 Jan 2027, 31 days"]
  })
}

// The exceptions only repeat what the slip prints: its days for each desk, and its lines' dates.
test "no screen keeps something in a tooltip that the keyboard can't reach" {
  play(() => {
    office = signed_in("admin")
    office.send(Server.samples.load())
    for address in [
      "/", "/manuscripts", "/manuscripts/SAMPLE-03", "/manuscripts/SAMPLE-03/draft", "/months",
      "/people",
    ] {
      out_of_reach = css("[data-tip]:not(button, a, [tabindex], .day-bar, .timeline *)")
      expect office.open_tab(address).count(out_of_reach) == 0
    }
  })
}
