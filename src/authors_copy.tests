// The switch for the author's copy, on a bad connection.
import test_tabs { BrowserTab, css }
import server/scenarios { wait }
import ./annika { margo }
import ./offers { open_slip }
import ./workload { with_three_papers }

with scenarios, test_tabs

const loading: Str = "The author's copy is loading…"
const not_loaded: Str = "The author's copy couldn't be loaded."

fn names_a_reviewer(tab: BrowserTab) -> Bool {
  shown = tab.screen()
  shown.contains("Raquel") or shown.contains("Solomon")
}

test "with no connection, neither the screen nor a printout names a reviewer" {
  set_time_limit(2m)
  side = each("Slip", "History (4)")
  with_three_papers(() => {
    tab = open_slip(margo())
    tab.click(side)
    expect names_a_reviewer(tab)
    tab.set_network(:offline)
    tab.click("Author's copy")
    for is_printing in [true, false] {
      tab.set_printing(is_printing)
      expect not names_a_reviewer(tab) and tab.is_visible(not_loaded)
    }

    tab.click("Author's copy")
    expect names_a_reviewer(tab) and not tab.is_visible(not_loaded)
  })
}

test "with a slow reply, the names go at once and the copy follows" {
  with_three_papers(() => {
    tab = open_slip(margo())
    tab.set_network(:late_reply(3s), only: "register/slip")
    tab.click("Author's copy")
    expect not names_a_reviewer(tab) and tab.is_visible(loading)
    wait(3s)
    expect tab.texts(css(".custody dd"))[0] == "Reviewer 1 and Reviewer 2"
    expect not names_a_reviewer(tab) and not tab.is_visible(loading)

    tab.click("Author's copy")
    expect tab.texts(css(".custody dd"))[0] == "Raquel and Solomon"
  })
}

test "a copy that the server never sends is given up on, and comes once it can" {
  with_three_papers(() => {
    tab = open_slip(margo())
    tab.set_network(:lost_request(1000), only: "register/slip")
    tab.click("Author's copy")
    expect not names_a_reviewer(tab)
    wait(40s)
    expect not names_a_reviewer(tab) and tab.is_visible(not_loaded)
    tab.set_network(:ok)
    wait(40s)
    expect tab.texts(css(".custody dd"))[0] == "Reviewer 1 and Reviewer 2"
  })
}
