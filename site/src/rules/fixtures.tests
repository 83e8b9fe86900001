// What the tests of the rules share.
import time { Date }
import ./company { Company, Department, Person }

// January 4 is a Monday.
pub fn january(day: Int) -> Date { Date.of(2027, 1, day) else panic("January has no day {day}") }

pub fn company_of(people: [Person], departments: [Department] = []) -> Company {
  Company.of(departments, people) else panic("the test's company has a broken link")
}
