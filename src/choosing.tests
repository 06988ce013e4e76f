// Choosing reviewers through the page, with each one's figures beside them.
import test_tabs { BrowserTab, css, role }
import server/scenarios { TestClient, becomes_true, wait }
import ./account { signed_in }
import ./manuscripts
import ./samples
import ./register
import ./people
import ./testing/casts { margo }
import ./testing/days { wait_days }
import ./testing/pages { open_draft, open_slip, options_after_typing }
import ./testing/starts { boriss, chens, with_three_papers }
import ./testing/steps { assign, row, send_for_review }

with scenarios, test_tabs

fn open_form(person: TestClient, button: Str, number: Str = chens) -> BrowserTab {
  tab = open_slip(person, number)
  tab.click(button)
  tab
}

fn figures(tab: BrowserTab, typed: Str) -> List<Text> {
  tab.type("Reviewers", typed)
  tab.texts(css("[role=option] .workload"))
}

fn choose(tab: BrowserTab, typed: Str) {
  tab.type("Reviewers", typed)
  tab.click(css("[role=option]"))
}

test "everyone who is offered has their figures, in the order of their names" {
  with_three_papers(() => {
    reader = signed_in(each("edwin", "admin"))
    expect options_after_typing(open_form(reader, "Send to reviewers"), "Reviewers", "example") == [
      "Annika (annika@example.com) No reviews out",
      "Boris (boris@example.com) No reviews out",
      "Chen (chen@example.com) No reviews out",
      "Edwin (edwin@example.com) No reviews out",
      "Florence (florence@example.com) No reviews out",
      "Margo (admin@example.com) No reviews out",
      "Raquel (raquel@example.com) 2 reviews out, 1 overdue",
      "Solomon (solomon@example.com) 1 review out, 1 overdue",
      "Timur (timur@example.com) No reviews out",
    ]

    wait_days(1)
    expect figures(open_form(reader, "Send to reviewers"), "raq") == ["2 reviews out, 2 overdue"]
  })
}

test "a late entry has today's figures, whatever its day" {
  with_three_papers(() => {
    tab = open_form(signed_in("edwin"), "Add a late entry")
    tab.type("What happened", "Sent for review")
    tab.type("Day it happened", "2027-04-01")
    expect figures(tab, "raq") == ["2 reviews out, 1 overdue"]
  })
}

test "a draft's sending counts only once it's saved" {
  with_three_papers(() => {
    tab = open_draft(margo(), chens)
    tab.click("Add a handover")
    tab.type("What happened", "Sent for review")
    choose(tab, "tim")
    tab.type("Day it happened", "2027-04-01")
    tab.click("Add to the draft")

    tab.click("Add a handover")
    tab.type("What happened", "Sent for review")
    expect figures(tab, "raq") == ["2 reviews out, 1 overdue"]
    expect figures(tab, "tim") == ["No reviews out"]
    tab.press("escape")
    tab.click(css("dialog button", text: "Cancel"))

    tab.type("Reason", "Found in the email")
    tab.click("Save the changes")
    tab.click("Send to reviewers")
    expect figures(tab, "tim") == ["1 review out, 1 overdue"]
  })
}

test "typing doesn't match the figures, and a change in them holds up no form" {
  with_three_papers(() => {
    edwin = signed_in("edwin")
    (tab, edition) = (open_form(edwin, "Send to reviewers"), row(edwin, chens).edition)
    for typed in ["overdue", "review", "2"] {
      expect options_after_typing(tab, "Reviewers", typed).is_empty()
    }

    choose(tab, "raq")
    expect figures(tab, "tim") == ["No reviews out"]

    send_for_review(signed_in("florence"), boriss, ["timur"])
    expect becomes_true(5s, () => tab.texts(css(".workload")) == ["1 review out"])
    expect row(edwin, chens).edition == edition
    tab.press("escape")
    wait(1s)
    tab.click("Record it")
    expect tab.count(css("dialog")) == 0 and row(edwin, chens).position.holder == "Raquel"

    tab.click("Send to reviewers")
    expect figures(tab, "raq") == ["3 reviews out, 1 overdue"]
  })
}

test "the fields for authors and for an editor have no figures" {
  with_three_papers(() => {
    office = margo()
    send_for_review(office, chens, ["florence"])
    entering = office.open_tab("/")
    entering.click("Enter a manuscript")
    for tab in [entering, open_form(office, "Change the title or authors")] {
      expect options_after_typing(tab, "Authors", "raq") == ["Raquel (raquel@example.com)"]
    }

    tab = open_form(office, "Add a late entry")
    tab.type("What happened", "Assigned to an editor")
    expect tab.texts(css("[name=editor_id] option")) == [
      "Choose…",
      "Edwin (edwin@example.com)",
      "Florence (florence@example.com)",
      "Margo (admin@example.com)",
    ]
  })
}

test "a sample's form counts only the samples, and a real paper's none of them" {
  with_three_papers(() => {
    office = margo()
    office.send(Server.samples.load())
    sample = office.send(Server.register.list(none)).rows
        .first_where(it => it.is_sample and it.position.desk == :reviewers)
      else panic("a sample is under review")
    send_for_review(office, sample.number, ["timur"])

    real = open_form(office, "Send to reviewers")
    expect figures(real, "timur") == ["No reviews out"]
    made_up = open_form(office, "Send to reviewers", sample.number)
    expect figures(made_up, "timur") == ["1 review out"]
    expect figures(made_up, "raquel") == ["No reviews out"]
  })
}

test "someone whom an author finds by address has figures, without her own paper" {
  with_three_papers(() => {
    florence = signed_in("florence")
    hers = florence.send(Server.manuscripts.submit("Dunes", ""))
    assign(hers, "edwin")
    send_for_review(signed_in("edwin"), hers, ["solomon"])

    tab = open_form(florence, "Send to reviewers", boriss)
    expect options_after_typing(tab, "Reviewers", "sol").is_empty()
    expect figures(tab, "Solomon@Example.com") == ["1 review out, 1 overdue"]
    expect figures(tab, "raq") == ["2 reviews out, 1 overdue"]
    expect tab.has_text(css("dialog"), "leave out any review that has to stay anonymous to you")
  })
}

test "the figures fit a phone, and are part of the name that a screen reader says" {
  with_three_papers(() => {
    office = margo()
    address: Text = "{"wolfeschlegelsteinhausen".repeat(2)}@example.com"
    office.send(Server.people.invite("Raquel Wolfeschlegelsteinhausen", address, :member))
    tab = open_form(office, "Send to reviewers")
    tab.resize(360, 700)
    expect figures(tab, "raq") == ["2 reviews out, 1 overdue", "No reviews out"]
    expect not tab.overflows_horizontally(css("[role=listbox]"))
    expect tab.bounding_boxes(css(".workload")).all(box => 0.0 <= box.x <= 360.0 - box.width)
    expect tab.count(role(:option, "Raquel (raquel@example.com) 2 reviews out, 1 overdue")) == 1
  })
}
