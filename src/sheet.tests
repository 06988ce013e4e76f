import test_tabs { css, role }
import server/scenarios
import ./handovers { NewHandover }
import ./main { play }
import ./people { invited }
import ./testing/days { wait_days }
import ./testing/pages { open_slip }
import ./testing/starts { half_reviewed, submitted }
import ./testing/steps { record }

with scenarios, test_tabs

test "the slip says whose desk it's on, since when, and where its days went" {
  play(() => {
    tab = open_slip(half_reviewed().office)
    expect tab.texts(css(".boxes dd"))
      == ["Ann", "Ed", "20 days", "Sol", "6 Mar 2027, 15 days", "3 Apr 2027"]
    expect tab.texts(css(".charged")) == ["2", "3", "15", "0", "20"]
    expect tab.texts(css(".review .name")) == ["Rae", "Sol"]
    expect tab.texts(css(".held")) == ["(5)", "(15)"]

    expect tab.texts(css("td.what")) == [
      "Submitted",
      "Assigned to an editor: Ed",
      "Sent for review: Rae",
      "Sent for review: Sol",
      "Report returned: Rae",
    ]
    expect tab.texts(css("td.with")) == ["Office", "Editor", "Reviewers", "Reviewers", "Reviewers"]
    expect tab.texts(css("td.days")) == ["2", "3", "0", "5", "10"]
    expect tab.texts(css("td.happened"))[4] == "11 Mar 2027"
    expect tab.texts(css("td.written"))[3..] == ["6 Mar 2027, Ed", "16 Mar 2027, Ed Late"]
  })
}

test "each bar is drawn where its days fall" {
  play(() => {
    tab = open_slip(half_reviewed().office)
    for (label, left, width) in [
      ("Office: 1 Mar 2027 to 3 Mar 2027, 2 days", 0, 10),
      ("Editor: 3 Mar 2027 to 6 Mar 2027, 3 days", 10, 15),
      ("Reviewers: 6 Mar 2027 to 21 Mar 2027, 15 days", 25, 75),
      ("Report returned: 6 Mar 2027 to 11 Mar 2027, 5 days", 25, 25),
    ] {
      expect tab.attribute(role(:img, label), "style") == "left: {left}%; width: {width}%;"
    }
  })
}

test "it's overdue from the day after it's due" {
  play(() => {
    cast = submitted()
    wait_days(7)
    expect open_slip(cast.office).count(css(".badge")) == 0
    wait_days(1)
    expect open_slip(cast.office).texts(css(".badge")) == ["1 day overdue"]
  })
}

test "an author sees numbered reviewers, and the decision only once its letter has gone" {
  play(() => {
    cast = half_reviewed()
    record(cast.ed, NewHandover { kind: :decided, decision: :reject })
    tab = open_slip(cast.ann)
    expect tab.texts(css("td.what"))[4..] == ["Report returned: Reviewer 1", "Decision made"]
    for hidden in ["Rae", "Sol", "Reject"] { expect not tab.screen().contains(hidden) }

    record(cast.office, NewHandover { kind: :letter_sent, decision: :reject })
    wait_days(9)
    tab.reload()
    expect tab.texts(css(".stamp")) == ["Rejected"]
    expect tab.texts(css(".boxes dd"))[2..] == ["20 days", "Nobody: it's closed", "21 Mar 2027"]
  })
}

test "a reviewer sees only their own assignment, and a stranger sees nothing" {
  play(() => {
    tab = open_slip(half_reviewed().sol)
    expect tab.texts(css(".boxes dd")) == ["You", "6 Mar 2027, 15 days", "3 Apr 2027"]
    expect tab.texts(css("td")) == ["1", "6 Mar 2027", "Sent for review: You", "6 Mar 2027, Ed"]
    for hidden in ["Rae", "Ann", "Reviewer 2"] { expect not tab.screen().contains(hidden) }

    stranger = open_slip(invited("Flo", :editor).0)
    expect stranger.is_visible("You have no manuscript with that number.")
  })
}

test "on a phone, every button is in sight, and a row's last line says when it was written" {
  play(() => {
    tab = open_slip(half_reviewed().office)
    tab.resize(360, 800)
    expect not tab.overflows_horizontally(css(".actions"))
    expect tab.bounding_boxes(css(".actions > button")).all(box => box.x + box.width <= 360.0)

    one_line = tab.bounding_boxes(css("td.happened"))[0].height
    expect tab.bounding_boxes(css("td.written")).all(box => box.height < 1.5 * one_line)
  })
}
