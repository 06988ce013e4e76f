// The switch for the author's copy, on a bad connection.
import test_tabs { BrowserTab, css }
import server/scenarios { wait }
import ./main { play }
import ./testing/casts { margo }
import ./testing/pages { open_slip }
import ./testing/starts { half_reviewed, with_three_papers }

with scenarios, test_tabs

const loading: Str = "The author's copy is loading…"
const not_loaded: Str = "The author's copy couldn't be loaded."

fn names_a_reviewer(tab: BrowserTab) -> Bool {
  shown = tab.screen()
  shown.contains("Raquel") or shown.contains("Solomon")
}

test "with no connection, neither the screen nor a printout names a reviewer" {
  set_time_limit(2m)
  side = each("Slip", "History (4)")
  with_three_papers(() => {
    tab = open_slip(margo())
    tab.click(side)
    expect names_a_reviewer(tab)
    tab.set_network(:offline)
    tab.click("Author's copy")
    for is_printing in [true, false] {
      tab.set_printing(is_printing)
      expect not names_a_reviewer(tab) and tab.is_visible(not_loaded)
    }

    tab.click("Author's copy")
    expect names_a_reviewer(tab) and not tab.is_visible(not_loaded)
  })
}

test "with a slow reply, the names go at once and the copy follows" {
  with_three_papers(() => {
    tab = open_slip(margo())
    tab.set_network(:late_reply(3s), only: "register/slip")
    tab.click("Author's copy")
    expect not names_a_reviewer(tab) and tab.is_visible(loading)
    wait(3s)
    expect tab.texts(css(".custody dd"))[0] == "Reviewer 1 and Reviewer 2"
    expect not names_a_reviewer(tab) and not tab.is_visible(loading)

    tab.click("Author's copy")
    expect tab.texts(css(".custody dd"))[0] == "Raquel and Solomon"
  })
}

test "a copy that the server never sends is given up on, and comes once it can" {
  with_three_papers(() => {
    tab = open_slip(margo())
    tab.set_network(:lost_request(1000), only: "register/slip")
    tab.click("Author's copy")
    expect not names_a_reviewer(tab)
    wait(40s)
    expect not names_a_reviewer(tab) and tab.is_visible(not_loaded)
    tab.set_network(:ok)
    wait(40s)
    expect tab.texts(css(".custody dd"))[0] == "Reviewer 1 and Reviewer 2"
  })
}

type Gesture =
  | flip
  | turn_over
  | turn_back
  | turn_to_today
  | disconnect
  | connect
  | slow_down
  | pause

fn make(gesture: Gesture, tab: BrowserTab) {
  match gesture {
    :flip => tab.click("Author's copy")
    :turn_over => if tab.is_visible(css(".slip")) {
      tab.click(css("[role=tab][aria-selected=false]"))
    }
    :turn_back => tab.type("As it read on", "2027-03-15")
    :turn_to_today => tab.type("As it read on", "")
    :disconnect => tab.set_network(:offline, optional: true)
    :connect => tab.set_network(:ok)
    :slow_down => tab.set_network(:late_reply(3s), only: "register/slip", optional: true)
    :pause => wait(2s)
  }
}

// Rule 8. An earlier day's slip is a copy too, and has the names.
test "while the switch is on, the page has the author's copy or says why not" (
  gestures: [Gesture; 14],
) {
  set_time_limit(5m)
  play(() => {
    tab = open_slip(half_reviewed().office)
    for gesture in gestures {
      make(gesture, tab)
      if not tab.is_checked("Author's copy") { continue }
      shown = tab.screen()
      expect not shown.contains("Rae") and not shown.contains("Sol")
      expect [css(".masthead small", text: "author's copy"), loading, not_loaded].count(
        it => tab.is_visible(it)
      ) == 1
    }
  })
}
