// What saving a plan would do to everyone's cover.
import time { Date }
import ./changes { Changes, saving_keeps_to_its_days }
import ./company { Company, PersonId }
import ./cover { has_cover }
import ./plans { Draft, Plan }

pub data Affected { key id: PersonId, days: List<Date> }
pub data Forecast { losing: List<Affected>, gaining: List<Affected>, still_uncovered: List<Date> }

pub fn Forecast.is_empty(self) -> Bool {
  @losing.is_empty() and @gaining.is_empty() and @still_uncovered.is_empty()
}

spec fn is_rising(days: [Date]) -> Bool {
  every later in 0..days.size {
    every earlier in 0..later { days[earlier].day_number() < days[later].day_number() }
  }
}

spec fn lists(affected: [Affected], id: PersonId, day: Date) -> Bool {
  any one in affected { one.id == id and one.days.has(day) }
}

// The people are in the company's order, each once, and each with some days, by date.
spec fn is_in_order(affected: [Affected], company: Company) -> Bool {
  every later, one in affected {
    one.id < company.people.size
      and not one.days.is_empty()
      and is_rising(one.days)
      and every earlier in 0..later { affected[earlier].id < one.id }
  }
}

// Returns none if the draft would be refused.
pub fn of_saving(draft: Draft, changes: Changes, usual: Company) -> Forecast? {
  claim (result is none) == (changes.with_plan(draft) is none)

  // On any day at all, just those are listed whose cover saving takes away, or brings.
  spec now = changes.applied_to(usual)
  claim if result is some(forecast) and changes.with_plan(draft) is some(saved) {
    every id in 0..usual.people.size {
      every day: Date {
        (had, has) = (has_cover(now, id, day), has_cover(saved.applied_to(usual), id, day))
        lists(forecast.losing, id, day) == (had and not has)
          and lists(forecast.gaining, id, day) == (has and not had)
      }
    }
  }

  claim if result is some(forecast) and changes.with_plan(draft) is some(saved) {
    every day: Date {
      forecast.still_uncovered.has(day)
        == (draft.judge(changes.plans) is :accepted(plan)
          and plan.includes(day)
          and usual.find_person(plan.person) is some(id)
          and not has_cover(now, id, day)
          and not has_cover(saved.applied_to(usual), id, day))
    }
  }

  claim if result is some(forecast) {
    is_in_order(forecast.losing, usual)
      and is_in_order(forecast.gaining, usual)
      and is_rising(forecast.still_uncovered)
  }

  :accepted(plan) = draft.judge(changes.plans) else return none
  before = changes.applied_to(usual)
  after = (try changes.with_plan(draft)).applied_to(usual)

  // No other day can change.
  days = days_of_either(plan, draft.replaces else plan)
  prove every day: Date {
    if not days.has(day) {
      every id in 0..usual.people.size { has_cover(before, id, day) == has_cover(after, id, day) }
    }
  } by {
    if not days.has(day) { saving_keeps_to_its_days(changes, draft, usual, day) }
  }

  person = usual.find_person(plan.person)
  Forecast {
    losing: losing_cover(before, after, days),
    gaining: losing_cover(after, before, days),
    still_uncovered: if person is some(id) { never_covered(before, after, id, plan) } else { [] },
  }
}

fn never_covered(before: Company, after: Company, id: PersonId, plan: Plan) -> List<Date> {
  require id < before.people.size, id < after.people.size
  claim is_rising(result)
  claim every day: Date {
    result.has(day)
      == (plan.includes(day) and not has_cover(before, id, day) and not has_cover(after, id, day))
  }

  prove is_rising(plan.days())
  plan.days().filter(day => not has_cover(before, id, day) and not has_cover(after, id, day))
}

// An edit may move a plan by years, so this leaves out the days between the two.
fn days_of_either(one: Plan, other: Plan) -> List<Date> {
  claim every day: Date {
    result.has(day) == (one.includes(day) or other.includes(day))
  }

  claim is_rising(result)

  (earlier, later) = if one.first <= other.first { (one, other) } else { (other, one) }
  earlier.days() + later.days().filter(day => day > earlier.last)
}

fn losing_cover(before: Company, after: Company, days: [Date]) -> List<Affected> {
  require before.people.size == after.people.size
  claim if is_rising(days) { is_in_order(result, before) }
  claim every id in 0..before.people.size {
    every day: Date {
      lists(result, id, day)
        == (days.has(day) and has_cover(before, id, day) and not has_cover(after, id, day))
    }
  }

  var affected = List<Affected>()
  for id in 0..before.people.size {
    invariant every one in affected { one.id < id }
    invariant every other in 0..id {
      every day: Date {
        lists(affected, other, day)
          == (days.has(day) and has_cover(before, other, day) and not has_cover(after, other, day))
      }
    }

    lost = days.filter(day => not has_cover(after, id, day) and has_cover(before, id, day))
    if not lost.is_empty() { affected.push(Affected { id, days: lost }) }
  }

  affected
}

// Consecutive days, with both ends included.
pub data Run { first: Date, last: Date }

pub fn runs(days: [Date]) -> List<Run> {
  claim every day: Date {
    days.has(day) == any run in result {
      run.first.day_number() <= day.day_number() <= run.last.day_number()
    }
  }

  // There's a gap between each run and the next.
  claim if is_rising(days) {
    every i in 1..result.size { time.days_between(result[i - 1].last, result[i].first) > 1 }
  }

  var found = List<Run>()
  for at, day in days {
    invariant every run in found { run.first.day_number() <= run.last.day_number() }
    invariant every other: Date {
      days[..at].has(other) == any run in found {
        run.first.day_number() <= other.day_number() <= run.last.day_number()
      }
    }

    invariant if at > 0 { found[found.size - 1].last == days[at - 1] }

    if edit found.last() is some(run) and time.days_between(run.last, day) == 1 {
      run.last = day
    } else {
      found.push(Run { first: day, last: day })
    }
  }

  found
}
