// Drives and reads the screens that have alphabets.
import test_tabs { BrowserTab, css }
import server/scenarios { TestClient }

// Starts a new alphabet, and leaves its editor open.
pub fn new_alphabet(member: TestClient, round_id: Str, name: Str = "New") -> BrowserTab {
  tab = member.open_tab("/rounds/{round_id}/alphabets")
  tab.click("New alphabet")
  tab.type("What will you call it?", name)
  tab.click("Create alphabet")
  tab
}

// The fit for sounds, the fit for words, and the pairs that look alike.
pub fn figures(tab: BrowserTab) -> Text { tab.texts(css("aside dd")).join(", ") }

// The test words, as the alphabet spells them.
pub fn spellings(tab: BrowserTab) -> Text { tab.texts(css(".word-list .written")).join(" ") }

// For each set of look-alikes, its spelling, its words' meanings and its reasons.
pub fn alikes(tab: BrowserTab) -> List<Text> {
  tab.texts(css(".look-alikes :is(h3, strong, small)"))
}

// Where each exception in the editor applies.
pub fn places_in(tab: BrowserTab) -> List<Text> { tab.texts(css(".choices .where")) }
