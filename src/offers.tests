// Recording handovers through the page.
import test_tabs { BrowserTab, css, role }
import server/scenarios { TestClient, wait }
import ../share/typed { CoAuthors }
import ./handovers { NewHandover }
import ./main { play }
import ./manuscripts
import ./testing/days { wait_days }
import ./testing/pages { open_draft, open_slip }
import ./testing/starts { in_review, submitted }
import ./testing/steps { record, row, sheet_of }

with scenarios, test_tabs

fn last_line(tab: BrowserTab) -> Text { tab.texts(css("td.what")).last() else "" }

fn offered(person: TestClient) -> List<Kind> { sheet_of(person).offers.next }

test "each person is offered only what's theirs to do next" {
  play(() => {
    cast = in_review()
    expect offered(cast.ann) == [:withdrawn] and offered(cast.rae) == [:reported, :declined]
    expect offered(cast.ed) == [:reported, :sent_for_review, :decided, :declined, :recalled]
    record(cast.rae, NewHandover { kind: :reported })
    expect offered(cast.rae).is_empty()
    record(cast.ed, NewHandover { kind: :decided, decision: :accept })
    expect offered(cast.office) == [:letter_sent, :withdrawn] and offered(cast.ed).is_empty()
    expect sheet_of(cast.ann).offers.decision is none
  })
}

test "four people take a paper from submission to a new version" {
  play(() => {
    cast = submitted()
    office = open_slip(cast.office)
    office.click("Assign an editor")
    office.type("Editor", "Ed (ed@example.com)")
    office.click("Record it")

    ed = open_slip(cast.ed)
    ed.click("Send to reviewers")
    for name in ["Rae", "Sol"] {
      ed.type("Reviewers", name)
      ed.click(role(:option, "{name} ({name.lower_ascii()}@example.com) No reviews out"))
    }

    ed.click("Record it")
    expect ed.texts(css(".out dt")) == ["Out with Rae", "Out with Sol"]

    rae = open_slip(cast.rae)
    rae.click("Return the report")
    rae.click("Record it")
    expect rae.texts(css(".stamp")) == ["Report returned"]

    ed.reload()
    ed.click("Make a decision")
    expect ed.is_visible("This ends the reviews that are still out.")
    ed.type("Decision", "Major revision")
    ed.click("Record it")

    office.reload()
    office.click("Send the letter")
    office.click("Record it")

    ann = open_slip(cast.ann)
    expect last_line(ann) == "Decision letter sent: Major revision"
    ann.click("Submit a new version")
    ann.click("Record it")
    expect ann.texts(css(".custody dd"))[0] == "The office"
  })
}

test "a late entry that doesn't fit is explained, and what was typed stays" {
  play(() => {
    cast = in_review()
    wait_days(5)
    tab = open_slip(cast.office)
    tab.click("Add a late entry")
    tab.type("What happened", "Review declined")
    tab.type("Reviewer", "Sol")
    tab.type("Day it happened", "2027-03-12")
    tab.type("Reason", "Found in the email")
    tab.click("Record it")
    expect tab.is_visible("That day hasn't come yet.")
    tab.type("Day it happened", "2027-03-08")
    tab.click("Record it")
    expect last_line(tab) == "Review declined: Sol"
    expect tab.texts(css("td.written")).last() == "11 Mar 2027, Managing Editor Late"
  })
}

test "a decision isn't saved if a report came in while its form was open" {
  play(() => {
    cast = in_review()
    tab = open_slip(cast.ed)
    tab.click("Make a decision")
    tab.type("Decision", "Reject")
    record(cast.rae, NewHandover { kind: :reported })
    wait(each(0s, 10s))  // The page may or may not have heard of it.
    tab.click("Record it")
    expect tab.has_text(css("dialog"), "changed since")
    expect row(cast.ed).position.status == "Under review"
      and last_line(tab) == "Report returned: Rae"
  })
}

test "a handover is recorded once, whatever the network does" {
  play(() => {
    cast = submitted()
    tab = open_slip(cast.office)
    tab.click("Send back for fixes")
    tab.set_network(each(:lost_request(1), :lost_reply(1), :repeat(5s)))
    tab.click("Record it")
    wait(45s)
    expect tab.texts(css("td.what")) == ["Submitted", "Sent back for fixes"]
    expect tab.count(css("dialog")) == 0
  })
}

// The names that the open form warns of.
fn warned_of(tab: BrowserTab) -> List<Text> { tab.texts(css("dialog .co-authors strong")) }

test "the forms that choose an editor or reviewers warn of typed co-authors, and still save" {
  set_time_limit(2m)
  co_authors: CoAuthors = each("Moira Vance, T. Okafor", "", "  ")
  expected: List<Text> = if co_authors.is_blank() { [] } else { [co_authors] }
  play(() => {
    cast = submitted()
    number = cast.ann.send(Server.manuscripts.submit("Dunes", co_authors))
    office = open_slip(cast.office, number)
    office.click("Assign an editor")
    expect warned_of(office) == expected
    expect office.has_text(css("dialog"), "the office has to list them as an author first")
      == not expected.is_empty()
    office.type("Editor", "Ed (ed@example.com)")
    office.click("Record it")
    office.click("Change entry 2")
    expect warned_of(office) == expected

    wait_days(1)
    ed = open_slip(cast.ed, number)
    ed.click("Add a late entry")
    ed.type("What happened", "Sent for review")
    expect warned_of(ed) == expected
    ed.type("Reviewers", "Rae")
    ed.click(role(:option, "Rae (rae@example.com) No reviews out"))
    ed.type("Day it happened", "2027-03-01")
    ed.type("Reason", "Found in the email")
    ed.click("Record it")

    ed.click("Send to reviewers")
    expect warned_of(ed) == expected
    ed.type("Reviewers", "Sol")
    ed.click(role(:option, "Sol (sol@example.com) No reviews out"))
    ed.click("Record it")
    expect ed.texts(css(".out dt")) == ["Out with Rae", "Out with Sol"]

    ed.click("Make a decision")
    expect warned_of(ed).is_empty() and sheet_of(cast.rae, number).typed_co_authors == ""
  })
}

test "the warning follows the co-authors as the office amends them" {
  play(() => {
    tab = open_slip(submitted().office)
    for (typed, expected) in [("B. Lin", 1), ("", 0)] {
      tab.click("Change the title or authors")
      tab.type("Co-authors who have no account", typed)
      tab.type("Reason", "The authors asked for it")
      tab.click("Save the change")
      tab.click("Add a late entry")
      tab.type("What happened", "Assigned to an editor")
      expect warned_of(tab).size == expected
      tab.click("Cancel")
    }
  })
}

test "a draft's forms warn of typed co-authors too, but don't fill in a letter's decision" {
  play(() => {
    cast = submitted()
    number = cast.ann.send(Server.manuscripts.submit("Dunes", "B. Lin"))
    record(cast.office, NewHandover { kind: :assigned, editor_id: cast.ed_id }, number: number)
    record(cast.ed, NewHandover { kind: :decided, decision: :accept }, number: number)

    single = open_slip(cast.office, number)
    single.click("Add a late entry")
    single.type("What happened", "Decision letter sent")
    expect single.value("Decision") == "accept"

    draft = open_draft(cast.office, number)
    draft.click("Correct entry 2")
    expect warned_of(draft) == ["B. Lin"]
    expect draft.texts(css("dialog form > p")) == ["Assigned to an editor: Ed, 1 Mar 2027"]
    draft.click("Cancel")
    draft.click("Add a handover")
    draft.type("What happened", "Sent for review")
    expect warned_of(draft) == ["B. Lin"]
    draft.type("What happened", "Decision letter sent")
    expect warned_of(draft).is_empty() and draft.value("Decision") == ""
  })
}
