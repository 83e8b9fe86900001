// Plans for time away: which are refused, and what the rest do. They know people by their slugs.
import json { Json }
import time { Date }
import ./company { Company, Handover, Person, PersonId }
import ./schedule { Leave, Reason, Schedule }

pub table Purpose | label: Str       | reason: Reason {
  holiday         | "Holiday"        | :holiday
  course          | "Course"         | :training
  fieldwork       | "Fieldwork"      | :fieldwork
  parental        | "Parental leave" | :parental
  leave           | "Leave"          | :leave
}

pub const max_days = 366

// An earlier year has been typed short, such as 27 for 2027.
const least_year = 1000

// Both the first day and the last are spent away. A plan that names no stand-in is "As usual", and
// never nobody. `arrangement` says what comes of it.
pub data Plan {
  person: Text,
  first: Date,
  last: Date,
  purpose: Purpose,
  named_stand_in: Text? = none,
} where 0 <= time.days_between(@first, @last) < max_days and @named_stand_in != @person

pub Plan is Json { named_stand_in as "stand_in" }

pub fn Plan.includes(self, day: Date) -> Bool { @first <= day <= @last }

pub fn Plan.days(self) -> List<Date> {
  claim every day: Date { result.has(day) == @includes(day) }
  claim every i, day in result { day.day_number() == @first.day_number() + i }

  @first.through(@last)
}

pub fn Plan.clashes_with(self, other: Plan) -> Bool {
  claim result
    == (@person == other.person and any day: Date { @includes(day) and other.includes(day) })

  @person == other.person and @first <= other.last and other.first <= @last
}

// Nobody has two plans for one day.
pub fn are_apart(plans: [Plan]) -> Bool {
  claim result == every later in 0..plans.size {
    every earlier in 0..later { not plans[earlier].clashes_with(plans[later]) }
  }

  for at, plan in plans {
    if plans[..at].any(earlier => earlier.clashes_with(plan)) { return false }
  }

  true
}

// What has been filled in so far of the form for a plan. `replaces` is the plan that's being
// edited.
pub data Draft {
  person: Text,
  first: Date?,
  last: Date?,
  purpose: Purpose = :holiday,
  named_stand_in: Text? = none,
  replaces: Plan? = none,
} where @named_stand_in != @person

pub type Refusal =
  | no_first_day
  | no_last_day
  | short_year
  | backwards
  | too_long(days: Int)
  | clash(Plan)

pub type Verdict = accepted(Plan) | refused(Refusal)

pub fn Draft.judge(self, saved: [Plan]) -> Verdict {
  // Just these are accepted: both dates, with full years and in order, at most 366 days, and none
  // in another plan.
  claim (result is :accepted(_))
    == (@first is some(first)
      and @last is some(last)
      and first.year >= 1000
      and first <= last
      and first.through(last).size <= 366
      and every other in saved {
        other == @replaces
          or other.person != @person
          or every day: Date { not (first <= day <= last and other.includes(day)) }
      })

  // A day is only called missing if it is, and the first fault in the dates is the one that's
  // given.
  claim (result == :refused(:no_first_day)) == (@first is none)
  claim (result == :refused(:no_last_day))
    == (@first is some(first) and first.year >= 1000 and @last is none)
  claim (result == :refused(:short_year))
    == (@first is some(first) and (first.year < 1000 or (@last is some(last) and last.year < 1000)))

  // The plan is what was filled in.
  claim if result is :accepted(plan) {
    plan.person == @person
      and plan.first == @first
      and plan.last == @last
      and plan.purpose == @purpose
      and plan.named_stand_in == @named_stand_in
  }

  first = @first else return :refused(:no_first_day)
  if first.year < least_year { return :refused(:short_year) }
  last = @last else return :refused(:no_last_day)
  if last.year < least_year { return :refused(:short_year) }
  days = time.days_between(first, last) + 1
  if days < 1 { return :refused(:backwards) }
  if days > max_days { return :refused(:too_long(days)) }

  plan = Plan { person: @person, first, last, purpose: @purpose, named_stand_in: @named_stand_in }
  clashes = saved.filter(other => other != @replaces and other.clashes_with(plan))
  if clashes.min_by(it => it.first.day_number()) is some(other) { return :refused(:clash(other)) }
  :accepted(plan)
}

pub spec fn Plan.takes_away(self, company: Company, id: PersonId, day: Date) -> Bool {
  company.find_person(@person) == id and @includes(day)
}

spec fn is_same_but_for_plans(person: Person, before: Person) -> Bool {
  person == Person {
    ..before,
    schedule: Schedule { ..before.schedule, leave: person.schedule.leave },
    handovers: person.handovers,
  }
}

// What `plans` do to one person on one day.
pub spec fn is_as_planned(
  after: Company,
  plans: [Plan],
  before: Company,
  id: PersonId,
  day: Date,
) -> Bool {
  (person, unplanned) = (after.people[id], before.people[id])
  if not any plan in plans { plan.takes_away(before, id, day) } {
    return person.schedule.absence(day) == unplanned.schedule.absence(day)
      and person.stand_in_on(day) == unplanned.stand_in_on(day)
  }

  every plan in plans {
    if plan.takes_away(before, id, day) {
      person.schedule.absence(day) == plan.purpose.reason
        and person.stand_in_on(day)
          == if plan.named_stand_in is some(slug) {
            before.find_person(slug)
          } else {
            unplanned.stand_in_on(day)
          }
    }
  }
}

// Who stands in on a plan's days.
pub type Arrangement = as_usual | colleague(PersonId) | nobody

// A stand-in who has left is nobody.
pub fn Plan.arrangement(self, company: Company) -> Arrangement {
  slug = @named_stand_in else return :as_usual
  :colleague(company.find_person(slug) else return :nobody)
}

// Takes `id` away on the plan's days, whatever else they had then. Saving a plan and weighing up a
// stand-in for one both come here, so an offer can't differ from what saving does.
pub fn Plan.carry_out(self, edit company: Company, id: PersonId, arrangement: Arrangement) {
  require if arrangement is :colleague(other) { other < company.people.size }

  // Everyone else and every other day are left alone.
  spec before = old company
  claim every other, person in company.people {
    every day: Date {
      if other != id or not @includes(day) {
        person.schedule.absence(day) == before.people[other].schedule.absence(day)
          and person.stand_in_on(day) == before.people[other].stand_in_on(day)
      }
    }
  }

  claim every day: Date {
    if @includes(day) {
      company.people[id].schedule.absence(day) == @purpose.reason
        and company.people[id].stand_in_on(day) == match arrangement {
          :as_usual => before.people[id].stand_in_on(day)
          :colleague(other) => some(other)
          :nobody => none
        }
    }
  }

  (first, last) = (@first, @last)
  company.add_overriding_leave(id, Leave { reason: @purpose.reason, first, last })
  stand_in: PersonId? = match arrangement {
    :as_usual => return
    :colleague(other) => other
    :nobody => none
  }

  company.add_handover(id, Handover { first, last, stand_in })
}

// A plan for someone who has left is ignored.
pub fn apply(plans: [Plan], before: Company) -> Company {
  claim result.departments == before.departments and result.people.size == before.people.size
  claim every id, person in result.people { is_same_but_for_plans(person, before.people[id]) }
  claim if are_apart(plans) {
    every id in 0..before.people.size {
      every day: Date { is_as_planned(result, plans, before, id, day) }
    }
  }

  var company = before
  for at, plan in plans {
    invariant if are_apart(plans) {
      every other in 0..before.people.size {
        every day: Date { is_as_planned(company, plans[..at], before, other, day) }
      }
    }

    id = before.find_person(plan.person) else continue
    plan.carry_out(edit company, id, plan.arrangement(before))
  }

  company
}

// What happens to someone on a day depends on just the plans that include it.
pub proof fn other_days_plans_dont_matter(
  one: Company,
  ours: [Plan],
  other: Company,
  theirs: [Plan],
  before: Company,
  id: PersonId,
  day: Date,
) {
  require id < before.people.size, id < one.people.size, id < other.people.size
  require is_as_planned(one, ours, before, id, day), is_as_planned(other, theirs, before, id, day)
  require every plan: Plan {
    if plan.includes(day) { ours.has(plan) == theirs.has(plan) }
  }

  claim one.people[id].schedule.absence(day) == other.people[id].schedule.absence(day)
  claim one.people[id].stand_in_on(day) == other.people[id].stand_in_on(day)
}
