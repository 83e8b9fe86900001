// Draws the forecast of what saving a plan would do.
import time { Date }
import ../rules/company { PersonId }
import ../rules/forecast { Affected, Forecast, runs }
import ../state
import ./wording

pub view ForecastPanel(id: PersonId, forecast: Forecast) {
  <section class="forecast" aria-live="polite">
    <h3>"If you save this"</h3>
    if forecast.is_empty() { <p>"It changes nobody's cover."</p> }
    <Group title="Loses cover" people={forecast.losing} class="losing"/>
    <Group title="Gains cover" people={forecast.gaining} class="gaining"/>
    if not forecast.still_uncovered.is_empty() {
      <Group
        title="Still has no cover"
        people={[Affected { id, days: forecast.still_uncovered }]}
        class="still"
      />
    }
  </section>
}

view Group(title: Str, people: [Affected], ...div) {
  if people.is_empty() { return }

  <div ...>
    <h4>{title}</h4>
    <ul>
      for one in people {
        <li><strong>{state.company.people[one.id].name}</strong>": "<Ranges days={one.days}/></li>
      }
    </ul>
  </div>
}

// Semicolons part them, since a date with its year has a comma of its own.
view Ranges(days: [Date]) {
  for i, run in runs(days) key i {
    if i > 0 { "; " }
    <span>{wording.range(run.first, run.last, state.today)}</span>
  }
}
