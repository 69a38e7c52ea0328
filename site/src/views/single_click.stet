// A button that ignores the second half of a double click. The first half redraws the panel, so the
// second would land on whichever button is drawn there next.
pub view SingleClickButton(children: view(), on.press, ...button) {
  <button on.click={if event.click_count < 2 { on.press() }} ...>
    children()
  </button>
}
