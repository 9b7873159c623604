// Which of the page's screens is showing.
import ./hand
import ./pile

pub table Screen | title: Str {
  sorting        | "Sort"
  crates         | "Crates"
  paper_key      | "Paper key"
  stripping      | "Wall"
}

pub var current = Screen.sorting

// The editor takes the place of the Wall screen.
pub var is_editing_gym = false

pub fn select(screen: Screen) {
  if screen == :stripping and pile.is_practicing { hand.stop_practice() }
  @current = screen
  @is_editing_gym = false
  Window.scroll("html", 0, 0)  // On a phone, the tabs can be pressed from far down a screen.
}

// This is for a button that leads off its own screen, and so can't keep the focus.
pub fn go_to(screen: Screen) {
  select(screen)
  Window.focus("headline")
}

pub fn edit_gym() {
  go_to(:stripping)
  @is_editing_gym = true
}

// Pressing the Wall tab leaves the editor too, though that tab is selected already.
pub fn leave_editor() {
  if @is_editing_gym { select(:stripping) }
}
