// Keeps the coordinator's rulebook in the browser's storage. To change it, go through desk.stet.
import storage
import ../month/presets { Preset }
import ../rules/rulebook { Rulebook }
import ./desk

// This page saves in an area that outlasts a crash. Storage doesn't save the value that it already
// shows, so the default is none, which differs from every rulebook.
live current = storage.slot<Rulebook?>(
  "rulebook",
  none,
  area: :unsent,
  shows_notice: false,
  on.outside_change: desk.forget_history(),
)

// Older pages saved under the same key in another area. That's never copied to `current` as the
// page opens, since it could replace later clauses that a crash has hidden.
live older = storage.slot(
  "rulebook",
  Preset.house.rulebook(),
  area: :local,
  on.outside_change: if @uses_older { desk.forget_history() },
)

live uses_older = @current.value is none and not @current.is_unreadable

// The house rules stand in if there's no text, or it can't be read.
data Contents { book: Rulebook, is_unreadable: Bool }

live contents = if @uses_older {
  Contents { book: @older.value, is_unreadable: @older.is_unreadable }
} else {
  Contents {
    book: @current.value else Preset.house.rulebook(),
    is_unreadable: @current.is_unreadable,
  }
}

pub live book = @contents.book
pub live is_unreadable = @contents.is_unreadable
pub live is_unsaved = @current.has_failed

// `book` takes the new value even if storage is full or blocked.
pub fn save(take next: Rulebook) { @current.set(next) }

// A tab that was frozen, or in the back/forward cache, hasn't heard what other tabs have saved.
pub fn catch_up() {
  @current.read_again()
  @older.read_again()
}
