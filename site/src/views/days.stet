// Seven days to choose from, each with a bar for how many of the matches can be reached then.
import icons { Icon }
import locale
import time { Date }
import ../rules/company { DepartmentId }
import ../rules/cover { Status }
import ../rules/listing { Filters, Listing }
import ../state
import ./periods { period_with }

pub view Days(listing: Listing, branch: DepartmentId?, chosen: Date, on.select: Date) {
  fn move_by(days: Int) {
    if chosen.plus_days(days) is some(day) { on.select(day) }
  }

  <section class="days" aria-label="Choose a day">
    <div class="week">
      <button class="ghost icon" aria-label="A week earlier" on.click={move_by(-7)}>
        <Icon name={icons.chevron_left}/>
      </button>
      for day in period_with(chosen, state.today, 7) key day.day_number() {
        <DayButton
          day={day}
          listing={listing.on_day(state.company, day)}
          branch={branch}
          aria-pressed={day == chosen}
          on.click={on.select(day)}
        />
      }
      <button class="ghost icon" aria-label="A week later" on.click={move_by(7)}>
        <Icon name={icons.chevron_right}/>
      </button>
    </div>
    <div class="jump" tabindex="-1">
      <input
        type="date"
        aria-label="Day"
        max="9999-12-31"
        value={chosen}
        on.change={on.select(value)}
      />
      if chosen != state.today {
        <button class="link" on.click={on.select(state.today)}>"Back to today"</button>
      }
    </div>
  </section>
}

view DayButton(day: Date, listing: Listing, branch: DepartmentId?, ...button) {
  shares =
    Status.all.map(status => (status, listing.count(state.company, Filters { branch, status })))
  figures = shares.map(((status, count)) => "{status.label} {count}").join(", ")

  <button
    class="plain day"
    aria-label="{locale.date(day, :weekday)}, {locale.date(day, :month_and_day)}: {figures}"
    data-tip={figures}
    ...
  >
    <small>
      if day == state.today { "Today" } else { {locale.date(day, :short_weekday)} }
    </small>
    " "
    <b>"{day.day}"</b>
    <span class="bar">
      for (status, count) in shares if count > 0 key status {
        <span class="{status.name}" style.flex-grow="{count}"></span>
      }
    </span>
  </button>
}
