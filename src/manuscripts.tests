import calls { ExportCall }
import test_tabs { css, role }
import server/scenarios { TestClient }
import ./account { joined, signed_in }
import ./journal { in_review, refusal, row, seen_by, submitted }
import ./main { play }
import ./offers { open_slip }
import ./people { invited }
import ./register

test "an author submits a paper, and only they find it on their desk" with scenarios, test_tabs {
  play(() => {
    tab = joined("ann").open_tab("/submit")
    tab.type("Title", "Tides")
    tab.click("Submit")
    expect tab.address() == "/manuscripts/MS-0001"
    tab.click("My desk")
    expect tab.texts(css(".pile-papers .docket-title")) == ["Tides"]
    expect tab.texts(css(".since span")) == ["Since 1 Mar 2027, 0 days", "Due 8 Mar 2027"]
    expect joined("bo").send(Server.register.list(none)).rows.is_empty()
  })
}

test "the office enters a paper that arrived last month" with scenarios, test_tabs {
  play(() => {
    (ann, _) = invited("Ann")
    tab = signed_in("admin").open_tab("/")
    tab.click("Enter a manuscript")
    tab.type("Title", "Tides")
    tab.click("Open its slip")
    expect tab.is_visible("Choose at least one author.")

    tab.type("Authors", "ann")
    tab.click(role(:option, "Ann (ann@example.com)"))
    tab.type("Co-authors who have no account", "B. Lin")
    tab.click("It arrived before today")
    tab.type("Day it arrived", "2027-02-10")
    tab.type("Reason", "Found in the email")
    tab.click("Open its slip")
    expect tab.texts(css(".boxes dd"))[..3] == ["Ann, B. Lin", "Not assigned", "19 days"]
    expect row(ann).days_overdue == 12
  })
}

test "the office changes a title, and the history keeps the old one" with scenarios, test_tabs {
  play(() => {
    tab = open_slip(submitted().office)
    tab.click("Change the title or authors")
    tab.type("Title", "Waves")
    tab.type("Reason", "The authors asked for it")
    tab.click("Save the change")
    tab.click("History (2)")
    expect tab.texts(css("h1")) == ["Waves"] and tab.texts(css("del")) == ["“Tides”, by Ann"]
  })
}

fn listing(person: TestClient, author_ids: List<Text>) -> ExportCall<()> {
  heading = Heading { title: "Tides", author_ids }
  Server.manuscripts.amend(seen_by(person), heading, Why { reason: :wrong_person })
}

test "only the office changes the authors, and never to an editor or a reviewer" with scenarios {
  play(() => {
    cast = in_review()
    for person in [cast.ann, cast.ed, cast.rae] {
      expect refusal(person, listing(person, [cast.sol_id])).starts_with("Only the office")
    }

    for id in [cast.ed_id, cast.rae_id] {
      expect refusal(cast.office, listing(cast.office, [id])).contains("can't be its author")
    }

    expect refusal(cast.office, listing(cast.office, ["nobody"])).contains("has no account")
    entering =
      Server.manuscripts.enter(Heading { title: "Mine", author_ids: [cast.ann_id] }, none, Why {})
    expect cast.ed.send(entering) fails e and e.kind is :forbidden
  })
}

test "a managing editor is only an author on her own paper, and nothing once she's removed"
    with scenarios {
  play(() => {
    cast = in_review()
    (mo, mo_id) = invited("Mo", :managing_editor)
    cast.office.send(listing(cast.office, [cast.ann_id, mo_id]))
    expect row(mo).capacity is :author and row(mo).reviewers == ""
    expect refusal(mo, listing(mo, [cast.ann_id])).starts_with("Only the office")

    cast.office.send(listing(cast.office, [cast.ann_id]))
    expect mo.send(Server.register.list(none)).rows.is_empty()
  })
}
