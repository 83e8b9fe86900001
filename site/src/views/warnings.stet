// Says when the visitor's changes aren't being kept. It belongs wherever a change can be made.
import ../state

pub view UnsavedWarning(...p) {
  if not state.are_changes_unsaved { return }

  <p class="alert danger" role="alert" ...>
    "Your latest changes aren't saved. Closing or reloading this page will lose them."
  </p>
}

// For the contents of a dialog that's a flex column. They scroll and the warning doesn't, so it
// stays in view and covers none of them.
pub view BelowWarnings(children: view()) {
  <UnsavedWarning class="banner"/>
  <div class="scroller">children()</div>
}
