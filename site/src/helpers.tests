import test_tabs { BrowserTab, css }

// Gives the answer that has these words.
pub fn say(tab: BrowserTab, guest: Str, words: Str) {
  tab.click("Talk to {guest}")
  tab.click(css(".choice .words", text: words))
}

// Does the antic that has these words, which is reached by one of the rooms' buttons.
pub fn act(tab: BrowserTab, button: Str, words: Str) {
  tab.click(button)
  tab.click(css(".choice .words", text: words))
}

pub fn confess(tab: BrowserTab, guest: Str) {
  tab.click("Talk to {guest}")
  tab.click(css(".confession"))
}
