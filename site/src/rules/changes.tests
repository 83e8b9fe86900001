import ./company { Person }
import ./fixtures { company_of, january }
import ./saved_text
import ./schedule { Reason }

fn pair() -> Company {
  company_of([Person { name: "Ann Ash", stand_in: 1 }, Person { name: "Bo Birch" }])
}

test "a mark is for one person and one day, however often it's made" {
  var changes = Changes {}
  for _ in 0..2 {
    changes.set_away(Mark { person: "bo-birch", day: january(5) }, true)
  }

  people = changes.applied_to(pair()).people
  expect changes.count() == 1 and people[0] == pair().people[0]
  expect [4, 5, 6].filter(day => people[1].schedule.is_away(january(day))) == [5]
}

test "saved changes can name people who have left" {
  var changes = Changes { marks: [Mark { person: "gone", day: january(5) }] }
  changes.set_stand_in("gone", "ann-ash", none)
  expect changes.applied_to(pair()) == pair()
  changes.set_stand_in("ann-ash", "gone", "bo-birch")
  expect changes.applied_to(pair()).people[0].stand_in is none
}

test "whatever the page saves can be read again" (changes: Changes) {
  expect parse(json.encode(changes)) == changes
}

test "good JSON is unreadable if some of it would be skipped" {
  expect parse(
    each(
      `null`,
      `[]`,
      `{"absenses":[{"person":"bo-birch","day":"2027-01-05"}]}`,
      `{"absences":[{"person":"bo-birch","day":"2027-01-05"}],"absences":[]}`,
      `{"absences":[{"person":"bo-birch","day":"2027-02-30"}]}`,
      `{"absences":null}`,
    )
  ) is none
}

fn save(changes: Changes, draft: Draft) -> Changes {
  changes.with_plan(draft) else panic("the test's plan was refused")
}

const course = Draft { person: "ann-ash", first: january(5), last: january(6), purpose: :course }

test "a plan's reason is given over a mark's, on just its days, and it doesn't repeat" {
  marks = [6, 7].map(day => Mark { person: "ann-ash", day: january(day) })
  changes = save(Changes { marks }, course)
  schedule = changes.applied_to(pair()).people[0].schedule
  reasons: List<Reason?> = [none, :training, :training, :marked, none]
  expect january(4).through(january(8)).map(day => schedule.absence(day)) == reasons
  expect not schedule.is_away(Date { year: 2027, month: 3, day: 2 }) and changes.count() == 3
}

test "a plan's stand-in overrides a changed one, and 'As usual' follows it" {
  (named, expected) = each((some("bo-birch"), some(PersonId(1))), (none, none))
  var changes = save(Changes {}, Draft { ..course, named_stand_in: named })
  changes.set_stand_in("ann-ash", none, "bo-birch")
  ann = changes.applied_to(pair()).people[0]
  expect ann.stand_in_on(january(5)) == expected and ann.stand_in_on(january(7)) is none
}

test "a plan can be for someone who has left, or name them" {
  expect save(Changes {}, Draft { ..course, person: "gone" }).applied_to(pair()) == pair()
  ann = save(Changes {}, Draft { ..course, named_stand_in: "gone" }).applied_to(pair()).people[0]
  expect ann.stand_in_on(january(5)) is none and ann.stand_in_on(january(7)) == 1
}

test "an edit replaces a plan, and someone's plans are listed by date" {
  var changes = save(save(Changes {}, course), Draft { ..course, person: "bo-birch" })
  changes = save(changes, Draft { ..course, first: january(1), last: january(2) })
  expect changes.with_plan(course) is none
  changes = save(changes, Draft { ..course, last: january(9), replaces: changes.plans[0] })
  expect changes.plans_of("ann-ash").map(plan => plan.last.day) == [2, 9] and changes.count() == 3
}

test "a saved plan that the form would refuse, or couldn't make, is unreadable" {
  good = saved_text.plan("ann-ash", "2027-01-05", "2027-01-06")
  longest = saved_text.plan("ann-ash", "2027-01-07", "2028-01-07")
  expect parse(saved_text.of(plans: [good, longest]))?.plans.size == 2

  bad = each(
    good,
    saved_text.plan("ann-ash", "2027-01-06", "2027-01-09"),
    saved_text.plan("ann-ash", "2027-01-09", "2027-01-08"),
    saved_text.plan("ann-ash", "2027-01-07", "2028-01-08"),
    saved_text.plan("ann-ash", "2027-01-07", ""),
    `{"person":"ann-ash","first":"2027-01-07","purpose":"leave"}`,
    saved_text.plan("ann-ash", "2027-01-07", "2027-01-08", purpose: "marked"),
    saved_text.plan("ann-ash", "2027-01-07", "2027-01-08", stand_in: "ann-ash"),
    saved_text.plan("ann-ash", "2027-01-07", "2027-01-08", stand_in: "bo-birch")
      .replace("stand_in", "standin"),
  )
  expect parse(saved_text.of(plans: [good, bad])) is none
}

test "a mark that's taken off and made again leaves the same changes" {
  marks = [4, 5].map(day => Mark { person: "bo-birch", day: january(day) })
  before = Changes { marks }
  var changes = copy before
  changes.set_away(marks[0], false)
  expect not changes.is_same_as(before) and not before.is_same_as(changes)
  changes.set_away(marks[0], true)
  expect changes.is_same_as(before)
}
