// Keeps the visitor's changes in the browser, and knows when that has gone wrong.
import storage
import ./rules/changes { Changes }

const storage_key = "changes"

// The changes that this tab answers by. A slot holds on to a change that it couldn't save, so these
// may be ahead of the storage. The page has its own warning for that, in place of Stet's notice.
live this_tab = storage.slot(storage_key, Changes(), from_text: changes.parse, shows_notice: false)

// That slot doesn't say what the storage has meanwhile, so a second one watches the same key. It's
// never written, and so has just what a newly opened tab would find.
live new_tab = storage.slot(storage_key, Changes(), from_text: changes.parse)
live after_reload = if @new_tab.is_unreadable { Changes() } else { @new_tab.value }

pub live current = @this_tab.value
pub live is_unreadable = @this_tab.is_unreadable

// A failed save alone doesn't tell, since it may have undone an earlier one, or changed nothing.
pub live is_unsaved = @this_tab.has_failed and not @current.is_same_as(@after_reload)

// This edits the newest changes, which may have one from another tab that this one hasn't heard of.
pub fn change<R: Owned>(make_change: pure fn(edit Changes) -> R) -> R {
  @this_tab.change(make_change)
}

pub fn discard() {
  // An unreadable slot's value is empty already, so `set` alone would leave the damaged text.
  if @is_unreadable { _ = Storage.set(:local, storage_key, none) }
  @this_tab.set(Changes())
}
