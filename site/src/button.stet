// A button that ignores the second half of a double click. Most presses here put a new button under
// the pointer, so that half would answer an unread question, or confirm or undo a second hold.
pub view Button(on.press, children: view(), ...button) {
  <button type="button" on.click={if event.click_count != 2 { on.press() }} ...>
    children()
  </button>
}
