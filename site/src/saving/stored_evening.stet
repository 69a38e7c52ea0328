// Keeps the evening in the browser, and shares it between tabs.
import ../attention
import ../rules/saves { Saved }
import ./slots
import ./warning

// The evening that this tab is playing, if it couldn't be stored.
var unsaved: Saved? = none

pub live current = (@unsaved else slots.evening.value).evening()

// How many times the stored evening has changed since the page opened.
pub var revision = 0

pub fn save(next: Saved) {
  if slots.write_evening(next) {
    @unsaved = none
    warning.withdraw(:evening)
  } else {
    @unsaved = next
    warning.raise(:evening)
  }
}

// A tab that was frozen may have missed another tab's saves. Returns whether this one had.
pub fn catch_up() -> Bool {
  shown = @revision
  slots.evening.read_again()
  @revision != shown
}

// Goes to the evening that has just been stored, by any tab.
pub fn follow() {
  // Clearing the storage to make room leaves no evening to go to.
  if @unsaved is not none and slots.evening.found is none { return }
  @revision += 1
  @unsaved = none
  warning.withdraw(:evening)
  attention.clear()
}
