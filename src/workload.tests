// The figures that the server gives of how busy people are.
import server/scenarios { TestClient }
import ./account { signed_in }
import ./directory
import ./handovers { NewHandover }
import ./manuscripts { Heading }
import ./people { invited }
import ./samples
import ./writing { Why }
import ./register
import ./testing/casts { id, margo, play_with_margo }
import ./testing/days { may, wait_days }
import ./testing/starts { annikas, boriss, chens, with_three_papers }
import ./testing/steps { assign, correcting, listing, record, send_for_review, sheet_of, striking }

with scenarios

// How many reviews they have out, and how many of those are overdue.
fn figures(reader: TestClient, name: Str, is_for_sample: Bool = false) -> (Int, Int) {
  (sent, theirs) =
    (reader.send(Server.directory.workloads(is_for_sample, "{name}@example.com")), id(name))
  found = sent.first_where(it => it.id == theirs) else panic("their address finds them")
  (found.out, found.overdue)
}

test "every editor's papers count, and a review is overdue on its 29th day" {
  with_three_papers(() => {
    edwin = signed_in("edwin")
    for reader in [copy edwin, margo()] {
      expect ["raquel", "solomon", "timur"].map(name => figures(reader, name))
        == [(2, 1), (1, 1), (0, 0)]
    }

    expect edwin.send(Server.register.slip(boriss, none, false)) fails e and e.kind is :not_found
    sent = edwin.post_call(Server.directory.workloads(false, "")).body
    expect not sent.contains("MS-") and not sent.contains("paper")

    wait_days(1)
    expect figures(edwin, "raquel") == (2, 2)
  })
}

test "the figures follow a report, strikings out and a correction" {
  with_three_papers(() => {
    edwin = signed_in("edwin")
    record(signed_in("raquel"), NewHandover { kind: :reported })
    expect figures(edwin, "raquel") == (1, 0)
    margo().send(striking(margo(), 5))
    expect figures(edwin, "raquel") == (2, 1)
    margo().send(striking(margo(), 4))
    expect figures(edwin, "solomon") == (0, 0)

    edwin.send(correcting(edwin, 3, may(4)))
    expect figures(edwin, "raquel") == (2, 0)
  })
}

test "a decision and a withdrawal end the reviews that are out" {
  with_three_papers(() => {
    edwin = signed_in("edwin")
    record(edwin, NewHandover { kind: :decided, decision: :reject })
    expect figures(edwin, "solomon") == (0, 0) and figures(edwin, "raquel") == (1, 0)
    record(signed_in("boris"), NewHandover { kind: :withdrawn }, number: boriss)
    expect figures(edwin, "raquel") == (0, 0)
  })
}

test "a declining or a recall ends one review, and a second sending starts afresh" {
  with_three_papers(() => {
    edwin = signed_in("edwin")
    record(edwin, NewHandover { kind: each(:declined, :recalled), seat: 2 })
    expect figures(edwin, "solomon") == (0, 0) and figures(edwin, "raquel") == (2, 1)
    send_for_review(edwin, annikas, ["solomon"])
    expect figures(edwin, "solomon") == (1, 0)
  })
}

test "a member is refused the figures" {
  with_three_papers(() => {
    (timur, is_for_sample) = (signed_in("timur"), each(false, true))
    for address in ["", "timur@example.com"] {
      expect timur.send(Server.directory.workloads(is_for_sample, address)) fails e
        and e.kind is :forbidden
    }
  })
}

test "samples and real papers are counted apart" {
  play_with_margo(() => {
    ((edwin, _), _, (_, annika_id)) =
      (invited("Edwin", :editor), invited("Timur"), invited("Annika"))
    office = margo()
    office.send(Server.samples.load())
    sample = office.send(Server.register.list(none)).rows
        .first_where(it => it.position.desk == :reviewers)
      else panic("a sample is under review")
    send_for_review(office, sample.number, ["timur"])
    heading = Heading { title: "Tides", author_ids: [annika_id] }
    real = office.send(Server.manuscripts.enter(heading, none, Why {}))
    assign(real, "edwin")
    expect figures(edwin, "timur") == (0, 0)
    expect figures(office, "timur", is_for_sample: true) == (1, 0)

    send_for_review(edwin, real, ["timur"])
    expect figures(office, "timur", is_for_sample: true) == (1, 0)

    // The made-up people have figures too.
    reviews = office.send(Server.register.list(none)).rows
      .filter(it => it.is_sample)
      .flat_map(it => sheet_of(office, it.number).reviews)
    sent = office.send(Server.directory.workloads(true, ""))
    expect sent.sum(it => it.out) == reviews.count(it => it.ending is none) > 1
    expect sent.sum(it => it.overdue) == reviews.count(it => it.days_overdue > 0) > 0

    office.send(Server.samples.clear())
    expect figures(office, "timur", is_for_sample: true) == (0, 0)
    expect figures(edwin, "timur") == (1, 0)
  })
}

test "an author's figures leave out her own paper, even once she's off it" {
  with_three_papers(() => {
    (office, florence) = (margo(), signed_in("florence"))
    office.send(Server.people.set_role(id("florence"), each(:editor, :managing_editor)))
    hers = florence.send(Server.manuscripts.submit("Dunes", ""))
    assign(hers, "edwin")
    send_for_review(office, hers, ["raquel", "timur"])
    expect figures(office, "raquel") == (3, 1) and figures(office, "timur") == (1, 0)
    expect figures(florence, "raquel") == (2, 1) and figures(florence, "timur") == (0, 0)

    office.send(listing(office, [id("chen")], hers))
    expect figures(florence, "raquel") == (2, 1) and figures(florence, "timur") == (0, 0)

    // Timur isn't on her short list, and so nor are his figures.
    listed = florence.send(Server.directory.workloads(false, "")).map(it => copy it.id)
    expect listed == florence.send(Server.directory.contacts(false)).map(it => copy it.id)
    expect not listed.has(id("timur"))
  })
}

test "an editor who reviews a paper is given only her own review of it, unless she sees it all" {
  with_three_papers(() => {
    (edwin, florence) = (signed_in("edwin"), signed_in("florence"))
    send_for_review(edwin, chens, ["florence", "timur", "admin"])
    expect figures(florence, "florence") == (1, 0) and figures(florence, "timur") == (0, 0)
    expect figures(florence, "solomon") == (1, 1)
    expect figures(edwin, "florence") == (1, 0) and figures(margo(), "timur") == (1, 0)

    assign(chens, "florence")
    expect figures(florence, "florence") == (1, 0) and figures(florence, "timur") == (1, 0)
  })
}
