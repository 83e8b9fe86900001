// The page's title and its search box.
import icons { Icon }
import time { Date }
import ../sample/aquarium
import ../state
import ./wording

const examples = [
  "someone in purchasing called Bill or Will",
  "bill",
  "munoz jose",
  "payslips",
  "pengiun",
]

pub view Masthead(edit typed: Text, day: Date) {
  <header class="water">
    <div class="inner">
      <p class="company">"{aquarium.name} staff directory"</p>
      <h1>"Who can help " <em>{wording.when(day, state.today)}</em> "?"</h1>
      <div class="search" role="search">
        <Icon name={icons.search}/>
        <input
          id="search"
          type="search"
          aria-label="Search"
          placeholder="A name, a team or a job to be done"
          autocomplete="off"
          spellcheck="false"
          autofocus
          value={edit @typed}
        />
      </div>
      <div class="examples">
        <span>"Try"</span>
        for example in examples {
          <button on.click={@typed = example}>{example}</button>
        }
      </div>
    </div>
  </header>
}
