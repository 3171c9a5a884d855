// How scenes open the page, fill it in and read it.
import test_tabs { BrowserTab, css, open_blank_tab }
import server/scenarios { TestClient }

pub fn on_a_phone(client: TestClient, address: Str, width: Int, height: Int) -> BrowserTab {
  client.open_tab("/", browser: "phone").close()  // which leaves that browser signed in
  tab = open_blank_tab(browser: "phone")
  tab.add_touch_screen()
  tab.resize(width, height)
  tab.visit(address)
  tab
}

pub fn entering_tank(client: TestClient, capacity: Int, recovery: Int = 30) -> BrowserTab {
  tab = client.open_tab("/apartment")
  tab.type("Minutes of hot water in a full tank", "{capacity}")
  tab.type("Minutes it regains in an hour", "{recovery}")
  tab
}

// Fills in the reserve form, or the dialog that corrects a shower.
pub fn type_shower(tab: BrowserTab, start: Str, minutes: Str) {
  tab.type("Start at", start)
  tab.type("Minutes in the shower", minutes)
}

// What those two fields hold. A browser may add seconds to the start.
pub fn typed_shower(tab: BrowserTab) -> (Text, Text) {
  (Text(tab.value("Start at").first_bytes(5)), tab.value("Minutes in the shower"))
}

// Each line of a form's verdict, or of a morning's warnings.
pub fn verdict(tab: BrowserTab) -> List<Text> { tab.texts(css(".verdict p, .verdict li")) }

// What the reserve form says under "I have to be out by".
pub fn latest_starts(tab: BrowserTab) -> List<Text> { tab.texts(css(".offer p, .offer small")) }

pub fn ways_out(tab: BrowserTab) -> List<Text> { tab.texts(css(".way-out button")) }

pub fn report_buttons(tab: BrowserTab) -> List<Text> { tab.texts(css(".own-shower button")) }

pub const stays_hot = "This shower stays hot, and nobody loses a hot minute."
pub const stale_report = "Your shower has been changed since you saw it. Take another look."
