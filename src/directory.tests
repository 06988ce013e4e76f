// Who is on whose list of people.
import test_tabs { BrowserTab, css, role }
import unicode
import server/scenarios { TestClient, wait }
import ./account { joined }
import ./handovers { NewHandover }
import ./manuscripts
import ./people { id_of, invited }
import ./samples
import ./testing/casts { Masthead, masthead, play_with_margo }
import ./testing/pages { open_slip, options_after_typing }
import ./testing/steps { listing, record, send_for_review }

const the_staff: List<Text> = ["Edwin", "Florence", "Margo", "Moira"]

// Whom their forms offer.
fn offered_to(person: TestClient) -> List<Text> {
  person.send(Server.directory.contacts(false)).map(contact => copy contact.name)
}

fn on_people(person: TestClient) -> List<Text> {
  person.send(Server.people.list()).map(listed => copy listed.name).sorted()
}

fn found_by(person: TestClient, address: Str) -> Text? {
  person.send(Server.directory.find(address))?.name
}

// Returns the paper's number.
fn submit_and_assign(staff: Masthead, author: TestClient, editor_id: Text) -> Text {
  number = author.send(Server.manuscripts.submit("Tides", ""))
  record(staff.margo, NewHandover { kind: :assigned, editor_id }, number: number)
  number
}

test "an editor's list doesn't gain the reviewer who is invited for her paper" with scenarios {
  play_with_margo(() => {
    staff = masthead()
    number = submit_and_assign(staff, staff.florence, staff.edwin_id)
    expect offered_to(staff.florence) == the_staff

    _ = invited("Raquel")
    expect offered_to(staff.edwin).has("Raquel")
    send_for_review(staff.edwin, number, ["raquel"])
    expect offered_to(staff.florence) == the_staff

    record(staff.edwin, NewHandover { kind: :decided, decision: :reject })
    record(staff.margo, NewHandover { kind: :letter_sent, decision: :reject })
    expect offered_to(staff.florence) == the_staff
    expect found_by(staff.florence, "Raq") is none and found_by(staff.florence, "raquel@") is none
  })
}

test "a managing editor's lists have other papers' reviewers but not her own, even once she's off it"
    with scenarios {
  play_with_margo(() => {
    staff = masthead()
    hers = submit_and_assign(staff, staff.moira, staff.edwin_id)
    florences = submit_and_assign(staff, staff.florence, staff.edwin_id)
    for name in ["Raquel", "Solomon"] { _ = invited(name) }
    send_for_review(staff.edwin, florences, ["raquel"])
    send_for_review(staff.edwin, hers, ["solomon"])
    with_raquel = the_staff + ["Raquel"]
    expect on_people(staff.moira) == with_raquel and offered_to(staff.moira) == with_raquel

    staff.margo.send(listing(staff.margo, [invited("Boris").1]))
    expect on_people(staff.moira) == with_raquel and offered_to(staff.moira) == with_raquel
    expect on_people(staff.margo) == (the_staff + ["Boris", "Raquel", "Solomon"]).sorted()
  })
}

test "an editor with a short list finds a reviewer by his whole address, and then by his name"
    with scenarios, test_tabs {
  play_with_margo(() => {
    staff = masthead()
    _ = submit_and_assign(staff, staff.florence, staff.edwin_id)
    _ = invited("Timur")
    number = submit_and_assign(staff, invited("Annika").0, staff.florence_id)
    expect offered_to(staff.florence) == (the_staff + ["Annika"]).sorted()

    tab = open_slip(staff.florence, number)
    tab.click("Send to reviewers")
    expect tab.has_text(css("dialog"), "You've been an author here")
    expect tab.has_text(css("dialog"), "To find anyone else, type their whole address.")
    for part in ["Tim", "timur@", "timur@example.co", "imur@example.com"] {
      expect options_after_typing(tab, "Reviewers", part).is_empty()
    }

    timur = "Timur (timur@example.com) No reviews out"
    expect options_after_typing(tab, "Reviewers", "Timur@Example.com") == [timur]
    tab.click(role(:option, timur))
    tab.click("Record it")
    expect tab.texts(css(".custody dd"))[0] == "Timur"

    tab.click("Send to reviewers")
    for typed in ["Tim", "timur@example.com"] {
      expect options_after_typing(tab, "Reviewers", typed)
        == ["Timur (timur@example.com) 1 review out"]
    }
  })
}

fn names_after_searching(tab: BrowserTab, text: Str) -> List<Text> {
  tab.type("Search", text)
  wait(1s)
  tab.texts(css("tbody tr > :first-child:not([colspan])"))
}

test "a managing editor with a short list finds someone on People, and makes her an editor"
    with scenarios, test_tabs {
  play_with_margo(() => {
    (staff, _) = (masthead(), invited("Una"))
    _ = submit_and_assign(staff, staff.moira, staff.edwin_id)
    tab = staff.moira.open_tab("/people")
    expect tab.has_text(css(".alert"), "You've been an author here")
    expect tab.has_text(css(".alert"), "search for their whole address")
    expect names_after_searching(tab, "") == the_staff
    for text in ["Una", "una@", "nobody@example.com"] {
      expect names_after_searching(tab, text).is_empty()
    }

    expect names_after_searching(tab, " UNA@example.com ") == ["Una"]
    tab.click("Change una@example.com")
    tab.click("Make an editor")
    expect tab.has_text(css("tbody"), "Editor")
    expect names_after_searching(tab, "") == the_staff + ["Una"]
    expect staff.margo.open_tab("/people").count(css(".alert")) == 0
  })
}

test "a member's attempt to look someone up is refused, whether or not they have an account"
    with scenarios {
  play_with_margo(() => {
    ((annika, _), _) = (invited("Annika"), invited("Una"))
    address = each("una@example.com", "nobody@example.com")
    expect annika.send(Server.directory.find(address)) fails e
      and e.message == "Only editors can look people up."
    expect annika.send(Server.directory.contacts(false)) fails e and e.kind is :forbidden
    expect annika.send(Server.people.find(address)) fails e and e.kind is :forbidden
  })
}

test "an author finds everyone whom the full list offers, however they came by their account"
    with scenarios {
  play_with_margo(() => {
    staff = masthead()
    _ = submit_and_assign(staff, staff.moira, staff.edwin_id)
    (_, _, (_, leavers_id)) = (joined("Émile"), invited("Raquel"), invited("Leaver"))
    for name in ["unanswered", "withdrawn"] {
      staff.margo.send(Server.people.invite(name, "{name}@example.com", :member))
    }

    staff.margo.send(Server.people.withdraw(id_of(staff.margo, "withdrawn")))
    staff.margo.send(Server.people.set_disabled(leavers_id, true))
    everyone = staff.margo.send(Server.people.list())
    staff.moira.send(Server.people.set_role(id_of(staff.margo, "admin"), :member))

    offered = staff.edwin.send(Server.directory.contacts(false))
    expect (everyone.size, offered.size) == (9, 7)
    for person in everyone {
      for address in [copy person.email, unicode.upper(person.email), unicode.lower(person.email)] {
        expect staff.moira.send(Server.people.find(address))?.id == person.id
        expect staff.moira.send(Server.directory.find(address))
          == offered.first_where(contact => contact.id == person.id)
      }
    }
  })
}

test "a short list shows a member's invitation only once she's looked up"
    with scenarios, test_tabs {
  play_with_margo(() => {
    staff = masthead()
    _ = submit_and_assign(staff, staff.moira, staff.edwin_id)
    number = submit_and_assign(staff, staff.florence, staff.edwin_id)
    staff.margo.send(Server.people.invite("Raquel", "raquel@example.com", :member))
    send_for_review(staff.edwin, number, ["raquel"])

    tab = staff.moira.open_tab("/people")
    expect tab.is_visible("Raquel") and tab.count(css("td .badge")) == 0
    tab.click("Change raquel@example.com")
    tab.click("Look up their account")
    expect tab.texts(css("td .badge")) == ["Invited"]
    tab.click("Change raquel@example.com")
    tab.click("Withdraw the invitation")
    expect tab.texts(css("td .badge")) == ["Invitation withdrawn"]
  })
}

test "a short list doesn't offer someone who has left, or the people of another editor's paper"
    with scenarios {
  play_with_margo(() => {
    staff = masthead()
    _ = submit_and_assign(staff, staff.florence, staff.edwin_id)
    number = submit_and_assign(staff, invited("Annika").0, staff.florence_id)
    raquel_id = invited("Raquel").1
    send_for_review(staff.florence, number, ["raquel"])
    staff.margo.send(Server.people.set_disabled(raquel_id, true))
    expect offered_to(staff.florence) == (the_staff + ["Annika"]).sorted()

    record(staff.margo, NewHandover { kind: :assigned, editor_id: staff.edwin_id }, number: number)
    send_for_review(staff.edwin, number, ["florence"])
    expect offered_to(staff.florence) == the_staff
  })
}

test "being listed later makes a list short, unless it's on a sample" with scenarios {
  play_with_margo(() => {
    (staff, _) = (masthead(), invited("Una"))
    staff.margo.send(Server.samples.load())
    number = invited("Annika").0.send(Server.manuscripts.submit("Tides", ""))
    for (listed_on, is_short) in [(Text("SAMPLE-01"), false), (number, true)] {
      staff.margo.send(listing(staff.margo, [staff.florence_id], listed_on))
      expect staff.florence.send(Server.directory.is_list_short()) == is_short
      expect offered_to(staff.florence).has("Una") == not is_short
    }
  })
}
