import tasks
import test_tabs { css, role }
import server/scenarios { TestClient, kill, start, wait }
import ./account { joined, signed_in }
import ./handovers { NewHandover }
import ./main { play, play_with }
import ./people { invited }
import ./register
import ./testing/casts { margo }
import ./testing/days { march, wait_days }
import ./testing/pages { open_slip }
import ./testing/starts { in_review, submitted, with_three_papers }
import ./testing/steps { correcting, listing, record, refusal, row, sheet_of }

test "an author submits a paper, and only they find it on their desk" with scenarios, test_tabs {
  play(() => {
    tab = joined("ann").open_tab("/submit")
    tab.type("Title", "Tides")
    tab.click("Submit")
    expect tab.address() == "/manuscripts/MS-0001"
    tab.click("My desk")
    expect tab.texts(css(".pile-papers .docket-title")) == ["Tides"]
    expect tab.texts(css(".since span")) == ["Since 1 Mar 2027, 0 days", "Due 8 Mar 2027"]
    expect joined("bo").send(Server.register.list(none)).rows.is_empty()
  })
}

test "the office enters a paper that arrived last month" with scenarios, test_tabs {
  play(() => {
    (ann, _) = invited("Ann")
    tab = signed_in("admin").open_tab("/")
    tab.click("Enter a manuscript")
    tab.type("Title", "Tides")
    tab.click("Open its slip")
    expect tab.is_visible("Choose at least one author.")

    tab.type("Authors", "ann")
    tab.click(role(:option, "Ann (ann@example.com)"))
    tab.type("Co-authors who have no account", "B. Lin")
    tab.click("It arrived before today")
    tab.type("Day it arrived", "2027-02-10")
    tab.type("Reason", "Found in the email")
    tab.click("Open its slip")
    expect tab.texts(css(".boxes dd"))[..3] == ["Ann, B. Lin", "Not assigned", "19 days"]
    expect row(ann).days_overdue == 12
  })
}

test "the office changes a title, and the history keeps the old one" with scenarios, test_tabs {
  play(() => {
    tab = open_slip(submitted().office)
    tab.click("Change the title or authors")
    tab.type("Title", "Waves")
    tab.type("Reason", "The authors asked for it")
    tab.click("Save the change")
    tab.click("History (2)")
    expect tab.texts(css("h1")) == ["Waves"] and tab.texts(css("del")) == ["“Tides”, by Ann"]
  })
}

test "an amendment has to change something, and to keep to each field's length"
    with scenarios, test_tabs {
  with_three_papers(() => {
    tab = open_slip(margo())
    tab.click("Change the title or authors")
    tab.type("Reason", "It was mistyped")
    tab.click("Save the change")
    expect tab.is_visible("That's what the slip already says.")

    for (field, limit, words) in [
      ("Title", 300, "Enter a title of up to 300 characters."),
      ("Co-authors who have no account", 500, "Keep the names to 500 characters."),
      ("Note", 1_000, "Keep the note to 1,000 characters."),
    ] {
      tab.type(field, "é".repeat(limit + 1))
      tab.click("Save the change")
      expect tab.is_visible(words) and sheet_of(margo()).history.size == 4
      tab.type(field, "é".repeat(limit))
    }

    tab.click("Save the change")
    saved = sheet_of(margo())
    expect saved.summary.title == "é".repeat(300) and saved.typed_co_authors == "é".repeat(500)
    expect saved.history[4].note == "é".repeat(1_000)
  })
}

test "only the office changes the authors, and never to an editor or a reviewer" with scenarios {
  play(() => {
    cast = in_review()
    for person in [cast.ann, cast.ed, cast.rae] {
      expect refusal(person, listing(person, [cast.sol_id])).starts_with("Only the office")
    }

    for id in [cast.ed_id, cast.rae_id] {
      expect refusal(cast.office, listing(cast.office, [id])).contains("can't be its author")
    }

    expect refusal(cast.office, listing(cast.office, ["nobody"])).contains("has no account")
    entering =
      Server.manuscripts.enter(Heading { title: "Mine", author_ids: [cast.ann_id] }, none, Why {})
    expect cast.ed.send(entering) fails e and e.kind is :forbidden
  })
}

test "a managing editor is only an author on her own paper, and nothing once she's removed"
    with scenarios {
  play(() => {
    cast = in_review()
    (mo, mo_id) = invited("Mo", :managing_editor)
    cast.office.send(listing(cast.office, [cast.ann_id, mo_id]))
    expect row(mo).capacity is :author and row(mo).reviewers == ""
    expect refusal(mo, listing(mo, [cast.ann_id])).starts_with("Only the office")

    cast.office.send(listing(cast.office, [cast.ann_id]))
    expect mo.send(Server.register.list(none)).rows.is_empty()
  })
}

const too_many: Str =
  "You've submitted five papers today, which is the limit. Try tomorrow, or write to the office."

// Returns the paper's number, or the words that it's refused with.
fn try_submitting(author: TestClient) -> Text {
  author.send(Server.manuscripts.submit("Dunes", "")) catch error { error.message }
}

test "a sixth paper in a day is refused, but not someone else's, the office's or tomorrow's"
    with scenarios, test_tabs {
  play(() => {
    cast = submitted()
    wait_days(1)
    for index in 2..=6 { expect try_submitting(cast.ann) == "MS-000{index}" }
    record(cast.ann, NewHandover { kind: :withdrawn }, number: "MS-0002")
    tab = cast.ann.open_tab("/submit")
    tab.type("Title", "One more")
    tab.click("Submit")
    expect tab.is_visible(too_many) and cast.ann.send(Server.register.list(none)).rows.size == 6

    expect try_submitting(cast.rae) == "MS-0007"
    anns = Heading { title: "By post", author_ids: [cast.ann_id] }
    expect cast.office.send(Server.manuscripts.enter(anns, none, Why {})) == "MS-0008"
    wait_days(1)
    expect try_submitting(cast.ann) == "MS-0009"
  })
}

test "a paper still counts once it's backdated or is someone else's, and after a restart"
    with scenarios {
  play(() => {
    cast = submitted()
    for _ in 2..=5 { _ = try_submitting(cast.ann) }
    cast.office.send(correcting(cast.office, 1, march(1).plus_days(-9) else never))
    cast.office.send(listing(cast.office, [cast.rae_id]))
    kill()
    start([])
    expect try_submitting(cast.ann) == too_many
  })
}

test "what the office enters doesn't count, but what a managing editor submits does"
    with scenarios {
  play(() => {
    (mo, mo_id) = invited("Mo", :managing_editor)
    hers = Heading { title: "By post", author_ids: [mo_id] }
    for _ in 1..=6 { _ = mo.send(Server.manuscripts.enter(hers, none, Why {})) }
    for index in 7..=11 { expect try_submitting(mo) == "MS-{index.zero_pad(4)}" }
    expect try_submitting(mo) == too_many
  })
}

test "the count starts again at the journal's midnight" with scenarios {
  play_with(["TZ=JST-9"], () => {
    ann = joined("ann")  // It's 18:00 there.
    for _ in 1..=5 { _ = try_submitting(ann) }
    wait(5h + 50m)
    expect try_submitting(ann) == too_many
    wait(20m)
    for index in 6..=10 { expect try_submitting(ann) == "MS-{index.zero_pad(4)}" }
    wait(12h)  // A new day has begun in UTC, but not there.
    expect try_submitting(ann) == too_many
  })
}

test "of eight papers that are sent at once, exactly five are saved" with scenarios {
  play(() => {
    ann = joined("ann")
    simulate(only: [], () => {
      answers = tasks.map_index(8, _ => try_submitting(ann))
      expect answers.count(answer => answer == too_many) == 3
    })

    expect ann.send(Server.register.list(none)).rows.size == 5
    expect try_submitting(joined("bo")) == "MS-0006"
  })
}
