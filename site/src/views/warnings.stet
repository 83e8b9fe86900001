// Says when the visitor's changes aren't being kept, or couldn't be read. Both warnings belong
// wherever a change can be made.
import ../state

pub view UnsavedWarning(...p) {
  if not state.are_changes_unsaved { return }

  <p class="alert danger" role="alert" ...>
    "Your latest changes aren't saved. Closing or reloading this page will lose them."
  </p>
}

pub view UnreadableWarning(...p) {
  if not state.are_changes_unreadable { return }

  <p role="alert" ...>
    "Your saved changes couldn't be read, and aren't included in the answers below. "
    "A new change will replace them."
  </p>
}

// For the contents of a dialog that's a flex column. They scroll and the warnings don't, so those
// stay in view and cover nothing.
pub view BelowWarnings(children: view()) {
  <UnsavedWarning class="banner"/>
  <UnreadableWarning class="banner alert warning"/>
  <div class="scroller">children()</div>
}
