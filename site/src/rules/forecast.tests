import ./company { Person }
import ./fixtures { company_of, january }
import ./schedule { Schedule }

// Ann covers for Bo, who has Mondays off, and nobody covers for Ann, who has Tuesdays off.
fn staff() -> Company {
  company_of([
    Person { name: "Ann", schedule: Schedule { days_off: [2] } },
    Person { name: "Bo", schedule: Schedule { days_off: [1] }, stand_in: 0 },
    Person { name: "Cy" },
  ])
}

const holiday = Draft { person: "ann", first: january(4), last: january(6) }

test "a forecast has who loses cover, who gains it, and the days that still have none" {
  expect of_saving(holiday, Changes(), staff()) == Forecast {
    losing: [
      Affected { id: 0, days: [january(4), january(6)] },
      Affected { id: 1, days: [january(4)] },
    ],
    gaining: [],
    still_uncovered: [january(5)],
  }

  expect of_saving(Draft { ..holiday, named_stand_in: "cy" }, Changes(), staff()) == Forecast {
    losing: [],
    gaining: [Affected { id: 0, days: [january(5)] }],
    still_uncovered: [],
  }

  expect of_saving(Draft { ..holiday, last: january(3) }, Changes(), staff()) is none
}

test "the forecast of an edit has the days that it gives up, however far off they are" {
  end = Date { year: 9999, month: 12, day: 31 }
  saved = Changes().with_plan(Draft { ..holiday, first: end, last: end }) else panic("it's valid")
  edit_it = Draft { ..holiday, first: january(6), replaces: saved.plans[0] }
  expect of_saving(edit_it, saved, staff()) == Forecast {
    losing: [Affected { id: 0, days: [january(6)] }],
    gaining: [Affected { id: 0, days: [end] }],
    still_uncovered: [],
  }
}

test "consecutive days make a run, even across the end of a year" {
  eve = Date { year: 2026, month: 12, day: 31 }
  expect runs([eve, january(1), january(2), january(4)])
    == [Run { first: eve, last: january(2) }, Run { first: january(4), last: january(4) }]
  expect runs([]).is_empty()
}
