import router
import site
import time { Date }
import widgets/dialog
import widgets/shortcuts
import widgets/tooltips
import ./rules/cover { Status }
import ./rules/listing { Filters }
import ./state
import ./views/change_notices { ChangeNotices }
import ./views/days { Days }
import ./views/departments { Departments }
import ./views/left_out { LeftOutNotice }
import ./views/masthead { Masthead }
import ./views/nobody_found { NobodyFound }
import ./views/profile { Profile }
import ./views/profile_link { show_profile }
import ./views/results { Results }
import ./views/tally { Tally }

// Every visit ends at Page, so a separate download of its code would only delay it.
const config = site.Config { split_by_screen: false }

const commands = [shortcuts.Command { id: "search", label: "Search", keys: "/" }]

// The address holds the search, so that it can be reloaded or shared.
view Page(
  edit q: Text = "",
  edit team: Text = "",
  edit only: Status? = none,
  edit date: Date? = none,
  person: Text = "",
) at "/" {
  var keys = shortcuts.Listener()
  live day = @date else state.today
  live listing = state.directory.look_up(@q, @day)
  live filters = Filters { branch: state.company.find_department(@team), status: @only }
  live rows = @listing.narrow(state.company, @filters)

  // Today is left out of the address, so that a bookmark means today whenever it's opened.
  fn choose_day(chosen: Date) {
    @date = if chosen == state.today { none } else { chosen }
  }

  fn clear_filters() {
    @team = ""
    @only = none
  }

  fn run_shortcut(key: KeyEvent) {
    if @keys.press(key, commands) is not none { Window.focus("search") }
  }

  <title>"Who Can Help Today"</title>
  <div on.keydown={run_shortcut(event)}>
    <Masthead typed={edit @q} day={@day}/>
    <div class="layout">
      // The tree keeps what's typed in it from the elements around it.
      <Departments
        listing={@listing}
        filters={@filters}
        on.select={@team = value}
        on.keydown={run_shortcut(event)}
      />
      <main tabindex="-1">
        <LeftOutNotice keys={@listing.left_out}/>
        <ChangeNotices/>
        <Days
          listing={@listing}
          branch={@filters.branch}
          chosen={@day}
          on.select={choose_day(value)}
        />
        <Tally listing={@listing} filters={@filters} on.select={@only = value}/>
        if @rows.is_empty() {
          <NobodyFound
            typed={@q}
            hidden={@listing.rows.size}
            on.widen={clear_filters()}
            on.search={
              @q = value
              Window.focus("search")
            }
          />
        }
        <Results rows={@rows} day={@day}/>
      </main>
    </div>
    <footer>"Everyone here is made up. Press " <shortcuts.KeyCaps keys="/"/> " to search."</footer>
    if state.company.find_person(person) is some(id) {
      <Profile id={id} day={@day} on.select_day={choose_day(value)} on.close={show_profile(none)}/>
    }
    <dialog.ConfirmDialog/>
    <tooltips.Tooltips/>
  </div>
}

// A host also serves the page by the name of its file.
view IndexFile() at "/index.html" {
  task go_to_the_page { router.replace(router.with_current_query("/")) }
}
