// What this browser has saved of "Ask color first". It's kept apart from the gym and its pile.
import storage
import ./pile

live saved = storage.slot("color-first", false, shows_notice: false)

pub live is_saved_ticked = @saved.value
pub live is_unsaved = @saved.has_failed

pub fn save(is_ticked: Bool) {
  if pile.is_practicing { panic("practice mustn't save anything") }
  @saved.set(is_ticked)
}
