// Says how many people were found, and narrows them by whether they can be reached.
import ../rules/cover { Status }
import ../rules/listing { Filters, Listing }
import ../state

pub view Tally(listing: Listing, filters: Filters, on.select: Status?) {
  people = listing.count(state.company, filters).with_noun("person", "people")
  place = filters.branch.map(id => " in {state.company.departments[id].name}") else ""
  choices: List<Status?> = [none, :present, :covered, :uncovered]

  <div class="tally">
    <p class="total" role="status">"{people}{place}"</p>
    <div class="segmented" role="group" aria-label="Availability">
      for i, status in choices key i {
        count = listing.count(state.company, Filters { ..filters, status })
        <button aria-pressed={status == filters.status} on.click={on.select(status)}>
          {status?.label else "All"}" "<b class="{status?.name else "all"}">"{count}"</b>
        </button>
      }
    </div>
  </div>
}
