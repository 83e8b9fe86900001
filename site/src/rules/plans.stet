// Plans for time away, and which of them are refused. They're saved, so they know people by slugs.
import json { Json }
import time { Date }
import ./schedule { Reason }

pub table Purpose | label: Str       | reason: Reason {
  holiday         | "Holiday"        | :holiday
  course          | "Course"         | :training
  fieldwork       | "Fieldwork"      | :fieldwork
  parental        | "Parental leave" | :parental
  leave           | "Leave"          | :leave
}

pub const max_days = 366

// Both the first day and the last are spent away. With no stand-in, the person's own is used.
pub data Plan { person: Text, first: Date, last: Date, purpose: Purpose, stand_in: Text? = none }
  where 0 <= time.days_between(@first, @last) < max_days and @stand_in != @person

pub Plan is Json

pub fn Plan.includes(self, day: Date) -> Bool { @first <= day <= @last }

pub fn Plan.days(self) -> List<Date> {
  claim every day: Date { result.has(day) == @includes(day) }

  @first.through(@last)
}

pub fn Plan.clashes_with(self, other: Plan) -> Bool {
  claim result
    == (@person == other.person and any day: Date { @includes(day) and other.includes(day) })

  @person == other.person and @first <= other.last and other.first <= @last
}

// What has been filled in so far. `replaces` is the plan that's being edited.
pub data Entries {
  person: Text,
  first: Date?,
  last: Date?,
  purpose: Purpose = :holiday,
  stand_in: Text? = none,
  replaces: Plan? = none,
} where @stand_in != @person

pub type Refusal = no_first_day | no_last_day | backwards | too_long(days: Int) | clash(Plan)
pub type Verdict = accepted(Plan) | refused(Refusal)

pub fn Entries.judge(self, saved: [Plan]) -> Verdict {
  // Just these are accepted: both dates, in order, at most 366 days, and none in another plan.
  claim (result is :accepted(_))
    == (@first is some(first)
      and @last is some(last)
      and first <= last
      and first.through(last).size <= 366
      and every other in saved {
        other == @replaces
          or other.person != @person
          or every day: Date { not (first <= day <= last and other.includes(day)) }
      })

  // The plan is what was filled in.
  claim if result is :accepted(plan) {
    plan.person == @person
      and plan.first == @first
      and plan.last == @last
      and plan.purpose == @purpose
      and plan.stand_in == @stand_in
  }

  first = @first else return :refused(:no_first_day)
  last = @last else return :refused(:no_last_day)
  days = time.days_between(first, last) + 1
  if days < 1 { return :refused(:backwards) }
  if days > max_days { return :refused(:too_long(days)) }

  plan = Plan { person: @person, first, last, purpose: @purpose, stand_in: @stand_in }
  clashes = saved.filter(other => other != @replaces and other.clashes_with(plan))
  if clashes.min_by(it => it.first.day_number()) is some(other) { return :refused(:clash(other)) }
  :accepted(plan)
}
