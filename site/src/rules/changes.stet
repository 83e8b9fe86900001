// What a visitor has changed about the company. This is saved, so it knows people by their slugs,
// which stay the same when somebody joins or leaves.
import json { Json }
import time { Date }
import ./company { Company, Person, PersonId }
import ./cover
import ./plans { Draft, Plan }
import ./schedule { Leave, Schedule }

// Someone has been marked as away on this day.
pub data Mark { person: Text, day: Date }
pub Mark is Json

// How `stand_ins` saves a choice of Nobody. No person has this slug, so looking it up finds none.
const nobody = ""

pub type Changes {
  pub readonly marks: List<Mark> = [],
  stand_ins: Map<Text, Text> = Map(),
  pub readonly plans: List<Plan> = [],
}
  // Saved text that breaks this can't be read.
  claim plans.are_apart(@plans)

pub Changes is Json { marks as "absences" }

pub fn Changes.new() -> Changes { Changes {} }

// Returns none for damaged text. A lenient reader would skip a list whose name was damaged, and so
// lose its changes without anyone knowing.
pub fn parse(saved: Str) -> Changes? {
  json.decode_strict<Changes>(saved) catch _ { return none }
}

pub fn Changes.count(self) -> Int { @marks.size + @stand_ins.size + @plans.size }

// The order in which they were made doesn't matter.
pub fn Changes.is_same_as(self, other: Changes) -> Bool {
  claim result
    == (@stand_ins == other.stand_ins
      and (every mark: Mark { @marks.has(mark) == other.marks.has(mark) })
      and every plan: Plan { @plans.has(plan) == other.plans.has(plan) })

  @stand_ins == other.stand_ins
    and Set.of(@marks) == Set.of(other.marks)
    and Set.of(@plans) == Set.of(other.plans)
}

pub fn Changes.set_away(edit self, mark: Mark, is_away: Bool) {
  claim every other: Mark {
    @marks.has(other) == if other == mark { is_away } else { (old @marks).has(other) }
  }

  claim identical(@stand_ins, old @stand_ins) and @plans == old @plans

  @marks.retain(other => other != mark)
  if is_away { @marks.push(mark) }
}

// None is nobody. Going back to the `usual` stand-in leaves no change behind.
pub fn Changes.set_stand_in(edit self, person: Str, stand_in: Str?, usual: Str?) {
  claim if stand_in == usual {
    not @stand_ins.has(person)
  } else {
    @stand_ins.get(person) == (stand_in else "")
  }

  claim every other: Text {
    other == person or @stand_ins.get(other) == (old @stand_ins).get(other)
  }

  claim @marks == old @marks and @plans == old @plans

  if stand_in == usual {
    _ = @stand_ins.swap_remove(person)
  } else {
    @stand_ins[person] = stand_in else nobody
  }
}

// With none, nothing is removed.
pub fn Changes.without_plan(self, plan: Plan?) -> Changes {
  claim every other: Plan {
    result.plans.has(other) == (other != plan and @plans.has(other))
  }

  claim identical(result, Changes { ..self, plans: result.plans })

  Changes { ..copy self, plans: @plans.filter(other => other != plan) }
}

// Returns what saving gives, or none if the draft is refused.
pub fn Changes.with_plan(self, draft: Draft) -> Changes? {
  claim if draft.judge(@plans) is :accepted(plan) {
    result is some(saved)
      and saved.plans == @without_plan(draft.replaces).plans + [plan]
      and identical(saved, Changes { ..self, plans: saved.plans })
  } else {
    result is none
  }

  :accepted(plan) = draft.judge(@plans) else return none
  Changes { ..copy self, plans: @without_plan(draft.replaces).plans + [plan] }
}

// Returns someone's plans, by date.
pub fn Changes.plans_of(self, person: Str) -> List<Plan> {
  claim is_permutation(result, @plans.filter(plan => plan.person == person))
  claim every i in 1..result.size { result[i - 1].first <= result[i].first }

  @plans.filter(plan => plan.person == person).sorted_by(plan => plan.first)
}

spec fn is_same_but_for_cover(person: Person, usual: Person) -> Bool {
  person == Person {
    ..usual,
    schedule: Schedule { ..usual.schedule, leave: person.schedule.leave },
    stand_in: person.stand_in,
  }
}

spec fn is_marked(marks: [Mark], company: Company, id: PersonId, day: Date) -> Bool {
  any mark in marks { mark.day == day and company.find_person(mark.person) == id }
}

spec fn is_chosen(
  stand_ins: Map<Text, Text>,
  company: Company,
  id: PersonId,
  stand_in: PersonId?,
) -> Bool {
  any slug, chosen in stand_ins {
    company.find_person(slug) == id and company.find_person(chosen) == stand_in
  }
}

// A change to someone who has left is ignored, and a stand-in who has left is no stand-in.
fn before_plans(marks: [Mark], stand_ins: Map<Text, Text>, usual: Company) -> Company {
  // Only leave and stand-ins change, so everyone keeps their name, their teams and their position.
  claim result.departments == usual.departments and result.people.size == usual.people.size
  claim every id, person in result.people { is_same_but_for_cover(person, usual.people[id]) }
  claim if usual.is_a_to_z() { result.is_a_to_z() }

  // Someone is away on just their usual days and those that they're marked for.
  claim every id, person in result.people {
    every day: Date {
      person.schedule.is_away(day)
        == (usual.people[id].schedule.is_away(day) or is_marked(marks, usual, id, day))
    }
  }

  // They have a stand-in who was chosen for them, or else their usual one.
  claim every id, person in result.people {
    if any slug, _ in stand_ins { usual.find_person(slug) == id } {
      is_chosen(stand_ins, usual, id, person.stand_in)
    } else {
      person.stand_in == usual.people[id].stand_in
    }
  }

  var company = usual
  for slug, chosen in stand_ins {
    // This loop changes nothing but stand-ins.
    invariant every other, person in company.people {
      person == Person { ..usual.people[other], stand_in: person.stand_in }
    }

    invariant every other, person in company.people {
      if any done, _ in stand_ins { not _rest.has(done) and usual.find_person(done) == other } {
        is_chosen(stand_ins, usual, other, person.stand_in)
      } else {
        person.stand_in == usual.people[other].stand_in
      }
    }

    id = usual.find_person(slug) else continue
    company.set_stand_in(id, usual.find_person(chosen))
  }

  spec unmarked = company
  for at, mark in marks {
    invariant every other, person in company.people {
      is_same_but_for_cover(person, usual.people[other])
        and person.stand_in == unmarked.people[other].stand_in
    }

    invariant every other, person in company.people {
      every day: Date {
        person.schedule.is_away(day)
          == (usual.people[other].schedule.is_away(day)
            or is_marked(marks[..at], usual, other, day))
      }
    }

    id = usual.find_person(mark.person) else continue
    company.add_leave(id, Leave { reason: :marked, first: mark.day, last: mark.day })
  }

  company
}

pub fn Changes.applied_to(self, usual: Company) -> Company {
  // Everyone keeps their name, their teams and their position.
  claim result.departments == usual.departments and result.people.size == usual.people.size
  claim every id, person in result.people {
    is_same_but_for_cover(
      Person { ..person, handovers: usual.people[id].handovers },
      usual.people[id],
    )
  }

  claim if usual.is_a_to_z() { result.is_a_to_z() }

  // Someone is away on just their usual days, those that they're marked for, and those of a plan.
  spec unplanned = before_plans(@marks, @stand_ins, usual)
  claim every id, person in result.people {
    every day: Date {
      person.schedule.is_away(day)
        == (usual.people[id].schedule.is_away(day)
          or is_marked(@marks, usual, id, day)
          or any plan in @plans { plan.takes_away(unplanned, id, day) })
    }
  }

  // Their own stand-in is one who was chosen for them, or else their usual one.
  claim every id, person in result.people {
    if any slug, _ in @stand_ins { usual.find_person(slug) == id } {
      is_chosen(@stand_ins, usual, id, person.stand_in)
    } else {
      person.stand_in == usual.people[id].stand_in
    }
  }

  // Plans come last, so they override the other changes, and "As usual" follows those.
  claim every id in 0..usual.people.size {
    every day: Date { plans.is_as_planned(result, @plans, unplanned, id, day) }
  }

  plans.apply(@plans, before_plans(@marks, @stand_ins, usual))
}

// Everyone is away for the same reason, or in, and has the same chain.
pub spec fn answer_alike(before: Company, after: Company, day: Date) -> Bool {
  every id in 0..before.people.size {
    before.people[id].schedule.absence(day) == after.people[id].schedule.absence(day)
      and cover.follow(before, id, day) == cover.follow(after, id, day)
  }
}

// Saving changes no day outside the plan and the one that it replaces.
pub proof fn saving_keeps_to_its_days(changes: Changes, draft: Draft, usual: Company, day: Date) {
  require draft.judge(changes.plans) is :accepted(plan) and not plan.includes(day)
  require if draft.replaces is some(plan) { not plan.includes(day) }
  claim if changes.with_plan(draft) is some(saved) {
    answer_alike(changes.applied_to(usual), saved.applied_to(usual), day)
  }

  if changes.with_plan(draft) is some(saved) {
    plans_keep_to_their_days(changes, saved, usual, day)
  }
}

pub proof fn removing_keeps_to_its_days(changes: Changes, plan: Plan, usual: Company, day: Date) {
  require not plan.includes(day)
  claim answer_alike(changes.applied_to(usual), changes.without_plan(plan).applied_to(usual), day)

  plans_keep_to_their_days(changes, changes.without_plan(plan), usual, day)
}

proof fn plans_keep_to_their_days(one: Changes, other: Changes, usual: Company, day: Date) {
  require identical(one, Changes { ..other, plans: one.plans })
  require every plan: Plan {
    if plan.includes(day) { one.plans.has(plan) == other.plans.has(plan) }
  }

  claim answer_alike(one.applied_to(usual), other.applied_to(usual), day)

  (before, after) = (one.applied_to(usual), other.applied_to(usual))
  unplanned = before_plans(one.marks, one.stand_ins, usual)
  prove every id in 0..usual.people.size {
    before.people[id].schedule.absence(day) == after.people[id].schedule.absence(day)
      and before.people[id].stand_in_on(day) == after.people[id].stand_in_on(day)
  } by {
    plans.other_days_plans_dont_matter(before, one.plans, after, other.plans, unplanned, id, day)
  }

  prove every id in 0..usual.people.size {
    cover.follow(before, id, day) == cover.follow(after, id, day)
  } by {
    cover.alike_days_have_one_chain(before, after, id, day)
  }
}

// Every answer comes from the changes, and these are just as they were.
pub proof fn removing_a_plan_undoes_it(changes: Changes, draft: Draft) {
  require draft.replaces is none
  claim if draft.judge(changes.plans) is :accepted(plan) {
    changes.with_plan(draft) is some(saved) and identical(saved.without_plan(plan), changes)
  }
}
