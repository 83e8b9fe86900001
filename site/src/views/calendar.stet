// Four weeks of one person's cover, to find a good day to call.
import locale
import time { Date }
import ../rules/company { PersonId }
import ../rules/cover { Chain, Status }
import ../state
import ./periods { period_with }

const days_shown = 28

pub view Calendar(id: PersonId, chosen: Date, on.select: Date) {
  days = period_with(chosen, state.today.monday(), days_shown)

  <section aria-label="Cover by day">
    <div class="calendar">
      for day in days[..min(7, days.size)] key day.weekday() {
        <small aria-hidden="true">{locale.date(day, :short_weekday)}</small>
      }
      for i, day in days key day.day_number() {
        chain = cover.follow(state.company, id, day)
        date = locale.date(day, :month_and_day)
        <button
          class="plain {chain.status().name}"
          aria-label="{date}: {describe(chain)}"
          aria-pressed={day == chosen}
          aria-current={if day == state.today { "date" }}
          data-tip={describe(chain)}
          on.click={on.select(day)}
        >
          if i == 0 or day.day == 1 { {date} } else { "{day.day}" }
        </button>
      }
    </div>
    <p class="legend">
      for status in Status.all { <span class="{status.name}">{status.label}</span> }
    </p>
  </section>
}

fn describe(chain: Chain) -> Text {
  if chain.status() == :covered and chain.contact() is some(id) {
    return "Covered by {state.company.people[id].name}"
  }

  chain.status().label
}
