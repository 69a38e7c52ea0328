import test_tabs { BrowserTab, css }

// Gives the answer that has these words.
pub fn say(tab: BrowserTab, guest: Str, words: Str) {
  tab.click("Talk to {guest}")
  tab.click(css(".choice .words", text: words))
}
