import test_tabs { css }
import server/scenarios
import ./account { joined }
import ./main { play }

test "an author submits a paper, and only they find it on their desk" with scenarios, test_tabs {
  play(() => {
    tab = joined("ann").open_tab("/submit")
    tab.type("Title", "Tides")
    tab.click("Submit")
    expect tab.texts(css("main li")) == ["MS-0001 Tides"]
    expect joined("bo").send(Server.manuscripts.titles()).is_empty()
  })
}
