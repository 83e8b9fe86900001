// What the page says about the visitor's changes. Both warnings belong wherever a change can be
// made.
import widgets/dialog
import ../saving

const unreadable = "Your saved changes couldn't be read, and aren't included in the answers below. "
  + "A new change will replace them."

// What there is to discard.
type Kept = damaged_text | changes(count: Int)

live kept: Kept? = match (saving.is_unreadable, saving.current.count()) {
  (true, _) => :damaged_text
  (false, 0) => none
  (false, count) => :changes(count)
}

// For above the list.
pub view ChangeNotices() {
  <UnsavedWarning/>
  if @kept is some(kept) {
    <div class="changes">
      match kept {
        :damaged_text => <p role="alert">{unreadable}</p>
        :changes(count) => <p>
          "The answers below include {count.with_noun("change", "changes")} of yours."
        </p>
      }
      <button class="link" on.click={discard()}>"Discard my changes"</button>
    </div>
  }
}

// For the contents of a dialog that's a flex column. They scroll and the warnings don't, so those
// stay in view and cover nothing.
pub view BelowWarnings(children: view()) {
  <UnsavedWarning class="banner"/>
  if saving.is_unreadable {
    <p class="banner alert warning" role="alert">{unreadable}</p>
  }
  <div class="scroller">children()</div>
}

view UnsavedWarning(...p) {
  if not saving.is_unsaved { return }

  <p class="alert danger" role="alert" ...>
    "Your latest changes aren't saved. Closing or reloading this page will lose them."
  </p>
}

action discard() {
  skip if running

  detail = "Everyone gets their usual days and stand-in back."
  if await dialog.confirm(
    "Discard your changes?",
    detail: detail,
    accept: "Discard",
    is_destructive: true,
  ) {
    saving.discard()
  }
}
