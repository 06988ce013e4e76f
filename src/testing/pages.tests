// What people do in a scene, through the page.
import test_tabs { BrowserTab, css }
import server/scenarios { TestClient }
import ./starts { tides }

pub fn open_slip(person: TestClient, number: Str = tides) -> BrowserTab {
  person.open_tab("/manuscripts/{number}")
}

pub fn open_draft(person: TestClient, number: Str = tides) -> BrowserTab {
  tab = open_slip(person, number)
  tab.click("Make several changes")
  tab
}

pub fn options_after_typing(tab: BrowserTab, field: Str, text: Str) -> List<Text> {
  tab.type(field, text)
  tab.texts(css("[role=option]"))
}
