// Pressing buttons, and reading what a page shows.
import test_tabs { BrowserTab, css, role }
import server/scenarios { TestClient, wait }

// The page drops a press that comes straight after another, or after a change has moved its button.
pub fn press(tab: BrowserTab, button: Str) {
  wait(3s)
  tab.click(button)
}

pub fn notices(tab: BrowserTab) -> List<Text> {
  tab.texts(role(:alert)).filter(text => text != "").map(text => text.replace(" Dismiss", ""))
}

pub fn stats(tab: BrowserTab) -> List<Text> { tab.texts(css(".stats dd")) }

// This closes the tab, since an open one makes a long wait slow.
pub fn read_page(client: TestClient, path: Str, selector: Literal) -> List<Text> {
  tab = client.open_tab(path)
  texts = tab.texts(css(selector))
  tab.close()
  texts
}

pub fn receipt(customer: TestClient) -> List<Text> {
  read_page(customer, "/orders", ".own-order :is(b, .badge, small, p, button), .totals dd")
}

// What the receipt says of their orders, which the board has to say too.
pub fn words_for(customer: TestClient) -> List<Text> {
  words = read_page(customer, "/orders", ".own-order > :is(b, .badge, small)")
  expect read_page(customer, "/", ".own-order > :is(b, .badge, small)") == words
  words
}
