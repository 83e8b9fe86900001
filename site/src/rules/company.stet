// The people and departments of a company. Each is known by its position in the company's lists.
import time { Date }
import ./schedule { Leave, Schedule }
import ./words

pub type PersonId = Size
pub type DepartmentId = Size

pub data Department { name: Text, parent: DepartmentId? = none, head: PersonId? = none }

// From the first day to the last, this stand-in takes the place of someone's own. Here and in
// Person, a stand-in of none is nobody.
pub data Handover { first: Date, last: Date, stand_in: PersonId? }

pub data Person {
  name: Text,
  title: Text = "",
  duties: List<Text> = [],
  teams: List<DepartmentId> = [],
  extension: Text = "",
  email: Text = "",
  schedule: Schedule = Schedule {},
  stand_in: PersonId? = none,
  // Where these overlap, the first counts.
  handovers: List<Handover> = [],
}

// Where a chain goes on to, if the person is away on `day`.
pub fn Person.stand_in_on(self, day: Date) -> PersonId? {
  claim if @handovers.is_empty() { result == @stand_in }

  handover = @handovers.first_where(it => it.first <= day <= it.last) else return @stand_in
  handover.stand_in
}

pub type Company { pub readonly departments: List<Department>, pub readonly people: List<Person> }
  // A department comes after its parent, so none can be inside itself.
  claim every id, department in @departments {
    if department.parent is some(parent) { parent < id }
  }
  // Every head, team and stand-in exists. Stand-ins may well go round in a circle.
  claim every department in @departments {
    if department.head is some(head) { head < @people.size }
  }
  claim every person in @people {
    every team in person.teams { team < @departments.size }
  }
  claim every person in @people {
    if person.stand_in is some(other) { other < @people.size }
  }
  claim every person in @people {
    every handover in person.handovers {
      if handover.stand_in is some(other) { other < @people.size }
    }
  }

// Returns none if a link leads nowhere, or if a department doesn't come after its parent.
pub fn Company.of(take departments: List<Department>, take people: List<Person>) -> Company? {
  claim if result is some(company) {
    company.departments == old departments and company.people == old people
  }

  for id, department in departments {
    if department.parent is some(parent) and parent >= id { return none }
    if department.head is some(head) and head >= people.size { return none }
  }

  for person in people {
    if person.teams.any(team => team >= departments.size) { return none }
    if person.stand_in is some(other) and other >= people.size { return none }
    if person.handovers.any(it => it.stand_in is some(other) and other >= people.size) {
      return none
    }
  }

  Company { departments, people }
}

// By the first word of each name and then the next, whatever their case and accents.
pub spec fn Company.is_a_to_z(self) -> Bool {
  every later in 0..@people.size {
    every earlier in 0..later {
      words.keys(@people[earlier].name) <= words.keys(@people[later].name)
    }
  }
}

// Returns "Head of Operations", or the like, for each department that the person heads.
pub fn Company.headships(self, id: PersonId) -> List<Text> {
  @departments
    .filter(department => department.head == id)
    .map(department => "Head of {department.name}")
}

pub fn Company.find_department(self, slug: Str) -> DepartmentId? {
  @departments.find_where(department => words.slug(department.name) == slug)
}

pub fn Company.find_person(self, slug: Str) -> PersonId? {
  claim if result is some(id) {
    id < @people.size and words.slug(@people[id].name) == slug
  } else {
    every person in @people { words.slug(person.name) != slug }
  }

  @people.find_where(person => words.slug(person.name) == slug)
}

pub fn Company.add_leave(edit self, id: PersonId, leave: Leave) {
  @people[id].schedule.add_leave(leave)
}

pub fn Company.add_overriding_leave(edit self, id: PersonId, leave: Leave) {
  claim every day: Date {
    @people[id].schedule.absence(day)
      == if leave.includes(day) {
        some(leave.reason)
      } else {
        (old @people)[id].schedule.absence(day)
      }
  }

  @people[id].schedule.add_overriding_leave(leave)
}

// It overrides any other that has the same days.
pub fn Company.add_handover(edit self, id: PersonId, handover: Handover) {
  require if handover.stand_in is some(other) { other < @people.size }
  claim every day: Date {
    @people[id].stand_in_on(day)
      == if handover.first <= day <= handover.last {
        handover.stand_in
      } else {
        (old @people)[id].stand_in_on(day)
      }
  }

  @people[id].handovers.insert(0, handover)
}

pub fn Company.set_stand_in(edit self, id: PersonId, stand_in: PersonId?) {
  require if stand_in is some(other) { other < @people.size }

  @people[id].stand_in = stand_in
}
