import test_tabs { css }
import server/scenarios { TestClient, becomes_true }
import ./account { signed_in }
import ./handovers { NewHandover }
import ./main { play }
import ./people { invited }
import ./testing/days { wait_days }
import ./testing/pages { open_slip }
import ./testing/starts { half_reviewed }
import ./testing/steps { record, row }

with scenarios, test_tabs

// The heading of each pile on their desk, with how many are in it.
fn piles(person: TestClient) -> List<Text> { person.open_tab("/").texts(css("section h2")) }

test "each person's desk puts the same paper in the pile that it's in for them" {
  play(() => {
    cast = half_reviewed()
    expect piles(cast.sol) == ["On your desk 1"] and piles(cast.office) == ["On your desk 0"]
    expect piles(cast.rae) == ["On your desk 0", "Your past reviews 1"]
    expect piles(cast.ed) == ["On your desk 0", "Others that you're handling 1"]
    expect piles(cast.ann) == ["On your desk 0", "Your papers 1"]

    record(cast.sol, NewHandover { kind: :reported })
    expect piles(cast.ed) == ["On your desk 1"]
  })
}

test "an open desk follows other people's handovers" {
  play(() => {
    cast = half_reviewed()
    tab = cast.ann.open_tab("/")
    expect tab.texts(css(".holder span")) == ["Reviewers", "Reviewer 2"]
    record(cast.sol, NewHandover { kind: :reported })
    expect becomes_true(15s, () => tab.texts(css(".holder span")) == ["Editor", "Ed"])
  })
}

test "of two reviews that are out, only the one that's past its 28 days is marked" {
  play(() => {
    cast = half_reviewed()
    record(cast.ed, NewHandover { kind: :sent_for_review, reviewer_ids: [cast.rae_id] })
    wait_days(15)
    expect open_slip(signed_in("ed")).texts(css(".out dd"))
      == ["Since 6 Mar 2027 2 days overdue", "Since 21 Mar 2027"]
    expect signed_in("sol").open_tab("/").texts(css(".badge")) == ["2 days overdue"]
  })
}

test "a reviewer who takes over from another has only had the paper since it was sent to them" {
  play(() => {
    cast = half_reviewed()
    record(cast.ed, NewHandover { kind: :sent_for_review, reviewer_ids: [invited("Tam").1] })
    record(cast.sol, NewHandover { kind: :declined })
    wait_days(1)
    expect open_slip(cast.office).texts(css(".custody dd"))
      == ["Tam", "21 Mar 2027, 1 day", "18 Apr 2027"]
    expect cast.ann.open_tab("/").texts(css(".docket-foot span:not([class])"))
      == ["Reviewer 3", "Since 21 Mar 2027, 1 day", "Due 18 Apr 2027"]
    expect row(cast.office).charged?.reviewers == 16
  })
}
