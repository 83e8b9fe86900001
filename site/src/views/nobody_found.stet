// Takes the place of an empty list, and says what to try.
import icons { Icon }
import ../state

// `hidden` is the number of matches that the filters left out.
pub view NobodyFound(typed: Str, hidden: Int, on.widen, on.search: Text) {
  <div class="empty">
    <Icon name={icons.fish_off}/>
    if hidden > 0 {
      <h2>"Nobody fits these filters"</h2>
      <button class="primary" on.click={on.widen()}>
        "Show {hidden.with_noun("person", "people")} outside them"
      </button>
    } else {
      <h2>"Nobody matches “{typed.trim()}”"</h2>
      <p>"Every word has to match. Try fewer words, or put “or” between two guesses."</p>
      <div class="row ways-on">
        for word, count in state.directory.suggestions(typed) {
          <button
            on.click={
              on.widen()
              on.search(word)
            }
          >
            "Just “{word}”: {count.with_noun("person", "people")}"
          </button>
        }
        <button class="ghost" on.click={on.search("")}>"Clear the search"</button>
      </div>
    }
  </div>
}
