import test_tabs { css }
import server/scenarios
import ./account { joined }
import ./main { play }
import ./register

test "an author submits a paper, and only they find it on their desk" with scenarios, test_tabs {
  play(() => {
    tab = joined("ann").open_tab("/submit")
    tab.type("Title", "Tides")
    tab.click("Submit")
    expect tab.address() == "/manuscripts/MS-0001"
    tab.click("My desk")
    expect tab.texts(css(".pile-papers .docket-title")) == ["Tides"]
    expect tab.texts(css(".since span")) == ["Since 1 Mar 2027, 0 days"]
    expect joined("bo").send(Server.register.list()).rows.is_empty()
  })
}
