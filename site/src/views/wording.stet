// Puts days, absences and matches into words.
import locale
import time { Date }
import ../rules/branches
import ../rules/company { Company, DepartmentId, Person, PersonId }
import ../rules/matching { Hit }
import ../rules/plans { Plan }
import ../rules/schedule { Schedule }
import ../rules/words

// Returns words that can end a sentence, such as "today" or "on Mon, Jan 11".
pub fn when(day: Date, today: Date) -> Text {
  if day == today { return "today" }
  date = if day.year == today.year { locale.date(day, :month_and_day) } else { locale.date(day) }
  "on {locale.date(day, :short_weekday)}, {date}"
}

// Returns "Mar 9" or "Mar 3 – Mar 6". Both dates get their year if either is in another one.
pub fn range(first: Date, last: Date, today: Date) -> Text {
  is_this_year = first.year == today.year and last.year == today.year
  ends: List<Date> = if first == last { [first] } else { [first, last] }
  ends.map(day => locale.date(day, if is_this_year { :month_and_day } else { :medium })).join(" – ")
}

// Returns none for someone who is in.
pub fn absence(schedule: Schedule, day: Date, today: Date) -> Text? {
  reason = try schedule.absence(day)
  back = schedule.next_day_in(day) else return reason.label
  "{reason.label}, back {when(back, today)}"
}

// Returns who a plan names as its stand-in, or none for "As usual".
pub fn named_stand_in(company: Company, plan: Plan) -> Text? {
  match plan.arrangement(company) {
    :as_usual => none
    :colleague(id) => company.people[id].name
    :nobody => "someone who has left"
  }
}

// Returns someone's title, and what they head unless the title says just that.
pub fn position(company: Company, id: PersonId) -> Text {
  title = company.people[id].title
  ([title] + company.headships(id).filter(headship => headship != title)).join(" and ")
}

pub fn team_path(company: Company, team: DepartmentId) -> Text {
  branches.path_to(company, team).map(id => company.departments[id].name).join(" › ")
}

// Explains a match that the highlighted word doesn't explain by itself.
pub fn explain(hit: Hit, person: Person) -> Text? {
  found = words.as_written(hit.found, person.name) else hit.found
  match hit.fit {
    :nickname => "“{hit.typed}” and {found} can be the same name"
    :near_name | :near_work => "“{hit.typed}” is close to {found}"
    else => none
  }
}
