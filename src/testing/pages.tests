// What people do in a scene, through the page.
import test_tabs { BrowserTab, css }
import server/scenarios { TestClient }
import ./starts { tides }

pub fn open_slip(person: TestClient) -> BrowserTab { person.open_tab("/manuscripts/MS-0001") }

pub fn open_draft(person: TestClient, number: Str = tides) -> BrowserTab {
  tab = person.open_tab("/manuscripts/{number}")
  tab.click("Make several changes")
  tab
}

pub fn options_after_typing(tab: BrowserTab, field: Str, text: Str) -> List<Text> {
  tab.type(field, text)
  tab.texts(css("[role=option]"))
}
