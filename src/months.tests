import test_tabs { css, role }
import server/scenarios { wait }
import ./account { signed_in }
import ./handovers { NewHandover }
import ./main { play }
import ./manuscripts { Heading }
import ./people { invited }
import ./register
import ./samples
import ./sheet { Sheet }
import ./testing/casts { margo }
import ./testing/days { day, wait_days }
import ./testing/starts { annikas, chens, half_reviewed, in_review, submitted, with_three_papers }
import ./testing/steps {
  assign, correcting, late, record, recording, send_for_review, sheet_of, striking,
}

with scenarios, test_tabs

// Sol has it until 5 April, and it's then with Ed until today, the 10th.
test "the report splits a stay between its months, and counts each editor and reviewer" {
  play(() => {
    _ = half_reviewed()
    wait_days(15)
    record(signed_in("sol"), NewHandover { kind: :declined })  // A session lasts only a month.
    wait_days(5)

    tab = signed_in("admin").open_tab("/months")
    expect tab.texts(css(".total")) == ["2 days", "8 days", "30 days", "0 days"]
    expect tab.texts(css(".share")) == ["5%", "20%", "75%", "0%"]
    expect tab.texts(css(".sum"))[9..] == ["0", "31", "9"]
    march = role(:img, "Mar 2027: Office 2, Editor 3, Reviewers 26, Author 0")
    expect tab.attribute(march, "style") == "height: 13rem;"
    expect tab.is_visible(role(:img, "Apr 2027: Office 0, Editor 5, Reviewers 4, Author 0"))
    expect tab.attribute(css(".chart li:last-child .desk-editor"), "style") == "flex-grow: 5;"
    expect tab.texts(css(".waits strong")) == ["30 days", "5 days", "3 days", "2 days"]
    expect tab.texts(css(".editors td")) == ["Ed", "1", "8"]
    expect tab.texts(css(".reviewers td")) == ["Rae", "1", "1", "0", "5", "Sol", "1", "0", "0", ""]
  })
}

test "the years' days add up to the ages of all the manuscripts" {
  play(() => {
    office = signed_in("admin")
    expect office.open_tab("/months").is_visible("No manuscript waited in this period.")
    office.send(Server.samples.load())
    expect office.send(Server.months.report(none)).years == [2027, 2026]
    by_year = [2026, 2027].map(year => office.send(Server.months.report(year)))
    ages = office.send(Server.register.list(none)).rows.sum(row => row.age else 0)
    expect by_year.sum(year => year.months.sum(month => month.charged.total())) == ages

    rows = office.send(Server.register.list(none)).rows
    for desk in Desk.all {
      expect by_year.sum(year => year.charged.at(desk))
        == rows.sum(row => row.charged?.at(desk) else 0)
    }

    for year in by_year {
      expect year.months.map(shown => shown.month.month) == [1, 2, 3, 4, 5, 6, 7, 8, 9, 10, 11, 12]
      expect year.editors.sum(editor => editor.days) == year.charged.editor
    }

    tab = office.open_tab("/months")
    tab.type("Period", "2027")

    // One of Inês's stays began on 30 December, and only its last five days count.
    expect tab.texts(css(".editors td"))
      == ["Tomas Lindqvist", "2", "35", "Inês Carvalho", "2", "24", "Priya Raman", "1", "5"]
    expect tab.texts(css(".reviewers td:first-child")).sorted()
      == ["Kwame Asante", "Noor Haddad", "Rafael Ortega", "Sabine Keller"]
  })
}

test "only the office reads the report, which leaves out the reader's own papers" {
  play(() => {
    cast = in_review()
    expect cast.ed.send(Server.months.report(none)) fails e and e.kind is :forbidden
    cast.office.send(Server.people.set_role(cast.ann_id, :managing_editor))
    expect cast.ann.send(Server.months.report(none)).reviewers.is_empty()
    expect cast.office.send(Server.months.report(none)).reviewers.size == 2
  })
}

test "each month's days can be read desk by desk with the keyboard alone" {
  play(() => {
    tab = half_reviewed().office.open_tab("/months")
    tab.focus("Period")
    for _ in 0..12 { tab.press("tab") }
    wait(1s)
    expect tab.texts(role(:tooltip)) == ["Mar 2027: Office 2, Editor 3, Reviewers 15, Author 0"]
  })
}

fn editors_of(year: time.Year? = none) -> List<(Text, Int, Int)> {
  rows = margo().send(Server.months.report(year)).editors
  rows.map(row => (copy row.name, row.manuscripts, row.days))
}

test "a manuscript counts for an editor who passes it on at once, while those lines stand" {
  with_three_papers(() => {
    assign(chens, "florence")
    send_for_review(signed_in("florence"), chens, ["timur"])
    expect margo().open_tab("/months").texts(css(".editors td"))
      == ["Edwin", "2", "147", "Florence", "2", "60"]
    for entry_number in [4, 3] { margo().send(striking(margo(), entry_number, chens)) }
    expect editors_of() == [("Edwin", 2, 147), ("Florence", 1, 60)]

    // It stays with the reviewers, and so is never on her desk.
    assign(annikas, "florence")
    expect editors_of() == [("Edwin", 2, 147), ("Florence", 1, 60)]
  })
}

test "an editor who is passed a paper on its first day is shown, though nobody has waited" {
  play(() => {
    cast = submitted()
    record(cast.office, NewHandover { kind: :assigned, editor_id: cast.ed_id })
    tab = cast.office.open_tab("/months")
    expect tab.texts(css(".editors td")) == ["Ed", "1", "0"] and tab.count(css(".waits li")) == 0
  })
}

test "a paper that leaves an editor on 1 January counts in both years, with no day in the new one" {
  play(() => {
    cast = submitted()
    cast.office.send(correcting(cast.office, 1, day(-9)))
    record(cast.office, NewHandover { kind: :assigned, editor_id: cast.ed_id, on: day(-3) }, late)
    record(cast.ed, NewHandover { kind: :handed_back, on: day(0) }, late)
    expect editors_of(2026) == [("Ed", 1, 3)] and editors_of(2027) == [("Ed", 1, 0)]
    expect editors_of(2025).is_empty()
  })
}

// ## A slow model

type Move = to_ed | to_flo | hand_back | send | report | strike_last | next_day

// Each editor's days in a year, if they had the paper in it at all. This goes by the office's slip,
// a day at a time.
fn held_in(year: Int, shown: Sheet) -> Map<Text, Int> {
  var held = Map<Text, Int>(), editor = Text("")
  for line in shown.lines {
    if line.kind is :assigned { editor = line.detail }
    if line.desk != :editor { continue }
    nights = line.days else panic("it's on a desk")
    for passed in 0..=nights {
      if line.on.plus_days(passed)?.year != year { continue }
      held.get_or_insert(editor, 0) += if passed < nights { 1 } else { 0 }
    }
  }

  held
}

test "each editor has every paper that was on their desk in the year, once, with its nights" (
  papers: [[Move; 12]; 2],
) {
  set_time_limit(5m)
  play(() => {
    (cast, (_, flo_id)) = (submitted(), invited("Flo", :editor))
    (office, heading) = (cast.office, Heading { title: "Dunes", author_ids: [cast.ann_id] })
    var sheets = List<Sheet>()
    for moves in papers {
      var today = -1
      number = office.send(Server.manuscripts.enter(heading, day(today), late))
      for move in moves {
        new = NewHandover { kind: :assigned, on: day(today), reviewer_ids: [cast.rae_id], seat: 1 }
        _ = office.post_call(match move {
          :to_ed => recording(office, NewHandover { ..new, editor_id: cast.ed_id }, late, number)
          :to_flo => recording(office, NewHandover { ..new, editor_id: flo_id }, late, number)
          :hand_back => recording(office, NewHandover { ..new, kind: :handed_back }, late, number)
          :send => recording(office, NewHandover { ..new, kind: :sent_for_review }, late, number)
          :report => recording(office, NewHandover { ..new, kind: :reported }, late, number)
          :strike_last => striking(office, sheet_of(office, number).history.size, number)
          :next_day => {
            today += 1
            continue
          }
        })
      }

      sheets.push(sheet_of(office, number))
    }

    for year in [2026, 2027] {
      var expected = List<(Text, Int, Int)>()
      for name in ["Ed", "Flo"] {
        days = sheets.filter_map(shown => held_in(year, shown).get(name))
        if not days.is_empty() { expected.push((name, days.size, days.sum())) }
      }

      expect editors_of(year).sorted() == expected
    }
  })
}
