import ./company { Person }
import ./fixtures { company_of, january }

fn pair() -> Company {
  company_of([Person { name: "Ann Ash", stand_in: 1 }, Person { name: "Bo Birch" }])
}

test "a mark is for one person and one day, however often it's made" {
  var changes = Changes {}
  for _ in 0..2 {
    changes.set_away(Absence { person: "bo-birch", day: january(5) }, true)
  }

  people = changes.applied_to(pair()).people
  expect changes.count() == 1 and people[0] == pair().people[0]
  expect [4, 5, 6].filter(day => people[1].schedule.is_away(january(day))) == [5]
}

test "saved changes can name people who have left" {
  var changes = Changes { absences: [Absence { person: "gone", day: january(5) }] }
  changes.set_stand_in("gone", "ann-ash", "")
  expect changes.applied_to(pair()) == pair()
  changes.set_stand_in("ann-ash", "gone", "bo-birch")
  expect changes.applied_to(pair()).people[0].stand_in is none
}

test "whatever the page saves can be read again" (changes: Changes) {
  expect parse(json.encode(changes)) == changes
}

test "good JSON is unreadable too, if some of it would be skipped" {
  expect parse(
    each(
      `null`,
      `[]`,
      `{"absenses":[{"person":"bo-birch","day":"2027-01-05"}]}`,
      `{"absences":[{"person":"bo-birch","day":"2027-01-05"}],"absences":[]}`,
      `{"absences":[{"person":"bo-birch","day":"2027-02-30"}]}`,
      `{"absences":null}`,
    )
  ) is none
}
