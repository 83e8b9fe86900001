// Says how many people were found, which words were left out, and what to try if there were none.
import icons { Icon }
import locale
import ../rules/cover { Status }
import ../rules/listing { Filters, Listing }
import ../state

pub view Tally(listing: Listing, filters: Filters, on.select: Status?) {
  people = listing.count(state.company, filters).with_noun("person", "people")
  place = filters.branch.map(id => " in {state.company.departments[id].name}") else ""
  choices: List<Status?> = [none, :present, :covered, :uncovered]

  <div class="tally">
    <p class="total" role="status">"{people}{place}"</p>
    <div class="segmented" role="group" aria-label="Availability">
      for i, status in choices key i {
        count = listing.count(state.company, Filters { ..filters, status })
        <button aria-pressed={status == filters.status} on.click={on.select(status)}>
          {status?.label else "All"}" "<b class="{status?.name else "all"}">"{count}"</b>
        </button>
      }
    </div>
  </div>
}

// The outer element is always there, so that a screen reader announces what appears in it.
pub view LeftOutNotice(keys: [Text]) {
  quoted = Set.of(keys).map(key => "“{key}”")
  subject = if quoted.size == 1 { "that word was" } else { "those words were" }

  <div role="status">
    if not quoted.is_empty() {
      <p class="alert warning left-out">
        <Icon name={icons.search_x}/>
        <span>
          <strong>"Nobody matches {locale.list(quoted, :disjunction)}"</strong>
          ", so {subject} left out."
        </span>
      </p>
    }
  </div>
}

// `hidden` is the number of matches that the filters left out.
pub view NobodyFound(typed: Str, hidden: Int, on.widen, on.search: Text) {
  <div class="empty">
    <Icon name={icons.fish_off}/>
    if hidden > 0 {
      <h2>"Nobody fits these filters"</h2>
      <button class="primary" on.click={on.widen()}>
        "Show {hidden.with_noun("person", "people")} outside them"
      </button>
    } else {
      <h2>"Nobody matches “{typed.trim()}”"</h2>
      <p>"Every word has to match. Try fewer words, or put “or” between two guesses."</p>
      <div class="row ways-on">
        for word, count in state.directory.suggestions(typed) {
          <button
            on.click={
              on.widen()
              on.search(word)
            }
          >
            "Just “{word}”: {count.with_noun("person", "people")}"
          </button>
        }
        <button class="ghost" on.click={on.search("")}>"Clear the search"</button>
      </div>
    }
  </div>
}
