// What the tests of the rules share.
import time { Date }
import ./company { Company, Department, Person }
import ./filler { Word }
import ./query
import ./vocabulary { Vocabulary }

// January 4 is a Monday.
pub fn january(day: Int) -> Date { Date.of(2027, 1, day) else panic("January has no day {day}") }

pub fn company_of(people: [Person], departments: [Department] = []) -> Company {
  Company.of(departments, people) else panic("the test's company has a broken link")
}

// Reads a search as if the directory were empty, so no name is saved from being filler, and no
// hyphenated word is joined.
pub fn plain_words(typed: Str) -> List<Word> { query.parse(typed, Vocabulary {}) }
