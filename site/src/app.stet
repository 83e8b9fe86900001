import ./state
import ./views/masthead { Masthead }
import ./views/results { Results }

// The address holds the search, so that it can be reloaded or shared.
view Page(edit q: Text = "") at "/" {
  live listing = state.directory.look_up(@q, state.today)

  <title>"Who Can Help Today"</title>
  <Masthead typed={edit @q}/>
  <main>
    <Results rows={@listing.rows} day={state.today}/>
  </main>
}
