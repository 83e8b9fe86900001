// What a visitor has changed about the company. This is saved, so it knows people by their slugs,
// which stay the same when somebody joins or leaves.
import json { Json }
import time { Date }
import ./company { Company, Person, PersonId }
import ./schedule { Leave, Schedule }

pub data Absence { person: Text, day: Date }
pub Absence is Json

// Someone who has been left without a stand-in has an empty slug in `stand_ins`.
pub data Changes { absences: List<Absence> = [], stand_ins: Map<Text, Text> = Map() }
pub Changes is Json

// Returns none for damaged text. A lenient reader would skip a list whose name was damaged, and so
// lose its changes without anyone knowing.
pub fn parse(saved: Str) -> Changes? {
  json.decode_strict<Changes>(saved) catch _ { return none }
}

pub fn Changes.count(self) -> Int { @absences.size + @stand_ins.size }

pub fn Changes.set_away(edit self, absence: Absence, is_away: Bool) {
  claim every other: Absence {
    @absences.has(other) == if other == absence { is_away } else { (old @absences).has(other) }
  }

  claim identical(@stand_ins, old @stand_ins)

  @absences.retain(other => other != absence)
  if is_away { @absences.push(absence) }
}

// Going back to the `usual` stand-in leaves no change behind.
pub fn Changes.set_stand_in(edit self, person: Str, stand_in: Str, usual: Str) {
  claim if stand_in == usual {
    not @stand_ins.has(person)
  } else {
    @stand_ins.get(person) == stand_in
  }

  claim every other: Text {
    other == person or @stand_ins.get(other) == (old @stand_ins).get(other)
  }

  claim @absences == old @absences

  if stand_in == usual { _ = @stand_ins.swap_remove(person) } else { @stand_ins[person] = stand_in }
}

spec fn is_same_but_for_cover(person: Person, usual: Person) -> Bool {
  person == Person {
    ..usual,
    schedule: Schedule { ..usual.schedule, leave: person.schedule.leave },
    stand_in: person.stand_in,
  }
}

spec fn is_marked(absences: [Absence], company: Company, id: PersonId, day: Date) -> Bool {
  any absence in absences {
    absence.day == day and company.find_person(absence.person) == id
  }
}

spec fn is_chosen(
  stand_ins: Map<Text, Text>,
  company: Company,
  id: PersonId,
  stand_in: PersonId?,
) -> Bool {
  any slug, chosen in stand_ins {
    company.find_person(slug) == id and company.find_person(chosen) == stand_in
  }
}

// A change to someone who has left is ignored, and a stand-in who has left is no stand-in.
pub fn Changes.applied_to(self, usual: Company) -> Company {
  // Only leave and stand-ins change, so everyone keeps their name, their teams and their position.
  claim result.departments == usual.departments and result.people.size == usual.people.size
  claim every id, person in result.people { is_same_but_for_cover(person, usual.people[id]) }
  claim if usual.is_a_to_z() { result.is_a_to_z() }

  // Someone is away on just their usual days and those that they're marked for.
  claim every id, person in result.people {
    every day: Date {
      person.schedule.is_away(day)
        == (usual.people[id].schedule.is_away(day) or is_marked(@absences, usual, id, day))
    }
  }

  // They have a stand-in who was chosen for them, or else their usual one.
  claim every id, person in result.people {
    if any slug, _ in @stand_ins { usual.find_person(slug) == id } {
      is_chosen(@stand_ins, usual, id, person.stand_in)
    } else {
      person.stand_in == usual.people[id].stand_in
    }
  }

  var company = usual
  for slug, chosen in @stand_ins {
    // This loop changes nothing but stand-ins.
    invariant every other, person in company.people {
      person == Person { ..usual.people[other], stand_in: person.stand_in }
    }

    invariant every other, person in company.people {
      if any done, _ in @stand_ins { not _rest.has(done) and usual.find_person(done) == other } {
        is_chosen(@stand_ins, usual, other, person.stand_in)
      } else {
        person.stand_in == usual.people[other].stand_in
      }
    }

    id = usual.find_person(slug) else continue
    company.set_stand_in(id, usual.find_person(chosen))
  }

  spec unmarked = company
  for at, absence in @absences {
    invariant every other, person in company.people {
      is_same_but_for_cover(person, usual.people[other])
        and person.stand_in == unmarked.people[other].stand_in
    }

    invariant every other, person in company.people {
      every day: Date {
        person.schedule.is_away(day)
          == (usual.people[other].schedule.is_away(day)
            or is_marked(@absences[..at], usual, other, day))
      }
    }

    id = usual.find_person(absence.person) else continue
    company.add_leave(id, Leave { reason: :marked, first: absence.day, last: absence.day })
  }

  company
}
