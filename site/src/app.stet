import ./rules/cover { Status }
import ./rules/listing { Filters }
import ./state
import ./views/departments { Departments }
import ./views/masthead { Masthead }
import ./views/results { Results }
import ./views/tally { NobodyFound, Tally }

// The address holds the search, so that it can be reloaded or shared.
view Page(edit q: Text = "", edit team: Text = "", edit only: Status? = none) at "/" {
  live listing = state.directory.look_up(@q, state.today)
  live filters = Filters { branch: state.company.find_department(@team), status: @only }
  live rows = @listing.narrow(state.company, @filters)

  fn clear_filters() {
    @team = ""
    @only = none
  }

  <title>"Who Can Help Today"</title>
  <Masthead typed={edit @q}/>
  <div class="layout">
    <Departments listing={@listing} filters={@filters} on.select={@team = value}/>
    <main tabindex="-1">
      <Tally listing={@listing} filters={@filters} on.select={@only = value}/>
      if @rows.is_empty() {
        <NobodyFound
          typed={@q}
          hidden={@listing.rows.size}
          on.widen={clear_filters()}
          on.clear={
            @q = ""
            Window.focus("search")
          }
        />
      }
      <Results rows={@rows} day={state.today}/>
    </main>
  </div>
}
