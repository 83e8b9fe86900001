// What a visitor has changed about the company. This is saved, so it knows people by their slugs,
// which stay the same when somebody joins or leaves.
import json { Json }
import time { Date }
import ./company { Company, Person }
import ./schedule { Leave, Schedule }

pub data Absence { person: Text, day: Date }
pub Absence is Json

// Someone who has been left without a stand-in has an empty slug in `stand_ins`.
pub data Changes { absences: List<Absence> = [], stand_ins: Map<Text, Text> = Map() }
pub Changes is Json

pub fn Changes.count(self) -> Int { @absences.size + @stand_ins.size }

pub fn Changes.set_away(edit self, absence: Absence, is_away: Bool) {
  @absences.retain(other => other != absence)
  if is_away { @absences.push(absence) }
}

// Going back to the `usual` stand-in leaves no change behind.
pub fn Changes.set_stand_in(edit self, person: Str, stand_in: Str, usual: Str) {
  if stand_in == usual { _ = @stand_ins.swap_remove(person) } else { @stand_ins[person] = stand_in }
}

spec fn is_same_but_for_cover(person: Person, usual: Person) -> Bool {
  person == Person {
    ..usual,
    schedule: Schedule { ..usual.schedule, leave: person.schedule.leave },
    stand_in: person.stand_in,
  }
}

// A change to someone who has left is ignored, and a stand-in who has left is no stand-in.
pub fn Changes.applied_to(self, take company: Company) -> Company {
  spec usual = old company

  // Only leave and stand-ins change, so everyone keeps their name, their teams and their position.
  claim result.departments == usual.departments and result.people.size == usual.people.size
  claim every id, person in result.people { is_same_but_for_cover(person, usual.people[id]) }
  claim if usual.is_a_to_z() { result.is_a_to_z() }

  for absence in @absences {
    id = company.find_person(absence.person) else continue
    company.add_leave(id, Leave { reason: :marked, first: absence.day, last: absence.day })
  }

  for person, stand_in in @stand_ins {
    id = company.find_person(person) else continue
    company.set_stand_in(id, company.find_person(stand_in))
  }

  company
}
