// Who to call about someone with no cover, if it can't wait.
import time { Date }
import ./branches
import ./company { Company, DepartmentId, PersonId }
import ./cover

// `contact` is the head, or whoever covers for a head who is away. It's none if nobody does.
pub data Referral { department: DepartmentId, head: PersonId, contact: PersonId? }

// `head` heads `top`, which is the top department of the person's first team.
spec fn answers_for(company: Company, id: PersonId, top: DepartmentId, head: PersonId) -> Bool {
  company.people[id].teams.first() is some(team)
    and branches.is_top_of(company, team, top)
    and company.departments[top].head == head
}

// Returns none for someone who is in or covered, or has no head.
pub fn refer(company: Company, id: PersonId, day: Date) -> Referral? {
  require id < company.people.size

  // Just those with no cover are referred, and only to their own head.
  spec is_uncovered = cover.follow(company, id, day).status() == :uncovered
  claim every top: DepartmentId {
    every head: PersonId {
      (result is some(referral) and referral.department == top and referral.head == head)
        == (is_uncovered and answers_for(company, id, top, head))
    }
  }

  // The call goes to the head if they're at work, and otherwise along their own chain.
  claim if result is some(referral) {
    referral.head < company.people.size
      and referral.contact == cover.follow(company, referral.head, day).contact()
      and (referral.contact == referral.head)
        == not company.people[referral.head].schedule.is_away(day)
  }

  // Nobody is sent to ring an empty desk, or back to the person who can't be reached.
  claim if result?.contact is some(contact) {
    contact < company.people.size
      and not company.people[contact].schedule.is_away(day)
      and contact != id
  }

  if cover.has_cover(company, id, day) { return none }
  department = branches.top_of(company, try company.people[id].teams.first())
  head = try company.departments[department].head
  Referral { department, head, contact: cover.follow(company, head, day).contact() }
}
