// Compares plans with a slow model, written from the rules in README.md, over random changes to a
// few people in the sample. The model takes only the sample's own days and links from the real
// code.
import time { Date }
import ../rules/changes { Mark, Changes }
import ../rules/company { Company, DepartmentId, PersonId }
import ../rules/cover
import ../rules/forecast { Affected, Forecast }
import ../rules/offers
import ../rules/plans { Draft, Plan, Purpose }
import ../rules/urgent
import ../rules/words
import ./aquarium

const sample = aquarium.load()
const everyone = List.filled_by(sample.people.size, id => PersonId(id))

// Their chains cross, and two of them are in two departments each.
table Who  | slug: Str {
  giuseppe | "giuseppe-romano"
  dorothy  | "dorothy-mensah"
  patrick  | "patrick-doyle"
  lukasz   | "lukasz-nowak"
}

type March = Int where 1 <= it <= 12
type Extra = Int where -1 <= it <= 5

// `edits` picks one of the person's plans, if they have any.
data Filling { who: Who, first: March, extra: Extra, purpose: Purpose, named: Who?, edits: u8? }
type Step = mark(Who, March) | choose(Who, Who?) | save(Filling) | remove(Who, u8)

fn march(day: Int) -> Date { Date.of(2027, 3, day) else panic("March has no day {day}") }

fn id_of(slug: Str) -> PersonId {
  sample.find_person(slug) else panic("{slug} doesn't work here")
}

// Every plan's days are inside these, with some to spare on each side.
const watched = Date { year: 2027, month: 2, day: 27 }.through(march(19))

data Booked { plan: Plan, id: PersonId, named: PersonId? }

data Model {
  marks: List<(PersonId, Date)> = [],
  own: List<PersonId?> = sample.people.map(person => person.stand_in),
  booked: List<Booked> = [],
}

fn Model.booked_on(self, id: PersonId, day: Date) -> Booked? {
  @booked.first_where(it => it.id == id and it.plan.first <= day and day <= it.plan.last)
}

fn Model.is_away(self, id: PersonId, day: Date) -> Bool {
  @booked_on(id, day) is not none
    or @marks.has((id, day))
    or sample.people[id].schedule.is_away(day)
}

fn Model.contact(self, start: PersonId, day: Date) -> PersonId? {
  var id = start
  for _ in everyone {
    if not @is_away(id, day) { return id }
    id = @booked_on(id, day)?.named else try @own[id]
  }

  none
}

fn Model.saving(self, plan: Plan, replaces: Plan?) -> Model {
  added = Booked {
    plan,
    id: id_of(plan.person),
    named: plan.named_stand_in.map(slug => id_of(slug)),
  }

  Model { ..copy self, booked: @booked.filter(it => it.plan != replaces) + [added] }
}

fn losing(before: Model, after: Model) -> List<Affected> {
  everyone
    .map(id => Affected {
      id,
      days: watched.filter(
        day => before.contact(id, day) is not none and after.contact(id, day) is none
      ),
    })
    .filter(it => not it.days.is_empty())
}

// Each department that someone is in, as the names from the top down to it.
fn departments_of(id: PersonId) -> List<List<Text>> {
  var found = List<List<Text>>()
  for team in sample.people[id].teams {
    var path: List<DepartmentId> = [team]
    while sample.departments[path[0]].parent is some(parent) { path.insert(0, parent) }
    for end in 1..=path.size {
      found.push(path[..end].map(it => sample.departments[it].name))
    }
  }

  found
}

table head_of(top: Str) -> Str {
  "Animal Care"       => "ines-carvalho"
  "Director's Office" => "margaret-lindqvist"
  "Finance"           => "francois-lefevre"
  "Operations"        => "chukwuemeka-eze"
  "People"            => "victoria-adeyemi"
  "Science"           => "jose-maria-munoz"
  "Visitors"          => "charlotte-nkemelu"
  else                => ""
}

// For someone with no cover: their top department, its head, and who to call if it can't wait.
fn Model.referral(self, id: PersonId, day: Date) -> (Text, PersonId, PersonId?)? {
  if @contact(id, day) is not none { return none }
  top = departments_of(id)[0][0]
  head = id_of(head_of(top))
  (top, head, @contact(head, day))
}

fn referral(company: Company, id: PersonId, day: Date) -> (Text, PersonId, PersonId?)? {
  found = try urgent.refer(company, id, day)
  (company.departments[found.department].name, found.head, found.contact)
}

// Each offer is who it is, their days at work, and the days with no cover.
fn Model.offers(self, plan: Plan, replaces: Plan?) -> List<(PersonId, Int, Int)> {
  (person, days) = (id_of(plan.person), plan.first.through(plan.last))
  var ranked = List<(Int, Int, Int, List<Text>, PersonId)>()
  for id in everyone.filter(it => it != person) {
    shared = departments_of(id).filter(it => departments_of(person).has(it))
    depth = shared.map(it => Int(it.size)).max() else continue
    name = sample.people[id].name
    chosen = @saving(Plan { ..plan, named_stand_in: words.slug(name) }, replaces)
    days_in = Int(days.count(day => not @is_away(id, day)))
    gaps = Int(days.count(day => chosen.contact(person, day) is none))
    if days_in > 0 { ranked.push((-depth, gaps, -days_in, words.keys(name), id)) }
  }

  ranked.sorted()[..min(3, ranked.size)].map(it => (it.4, -it.2, it.1))
}

fn Model.pick(self, who: Who, choice: u8) -> Plan? {
  own = @booked.filter(it => it.plan.person == who.slug)
  if own.is_empty() { none } else { own[Int(choice) % own.size].plan }
}

fn try_saving(edit changes: Changes, edit model: Model, filling: Filling) {
  (id, first) = (id_of(filling.who.slug), march(filling.first))
  last = first.plus_days(filling.extra) else panic("that's in 2027")
  replaces = if filling.edits is some(choice) { model.pick(filling.who, choice) } else { none }
  named_stand_in = if filling.named == filling.who {
    none
  } else {
    filling.named.map(it => Text(it.slug))
  }

  (person, purpose) = (Text(filling.who.slug), filling.purpose)
  draft = Draft { person, first, last, purpose, named_stand_in, replaces }
  foreseen = forecast.of_saving(draft, changes, sample)

  days = first.through(last)
  if days.is_empty()
      or days.any(day => model.booked_on(id, day) is some(it) and it.plan != replaces) {
    expect foreseen is none and changes.with_plan(draft) is none
    return
  }

  plan = Plan { person, first, last, purpose, named_stand_in }
  offered = offers.best(changes.applied_to(sample), id, plan)
  expect offered.map(it => (it.id, it.days_in, it.days_uncovered)) == model.offers(plan, replaces)

  after = model.saving(plan, replaces)
  expect foreseen == Forecast {
    losing: losing(model, after),
    gaining: losing(after, model),
    still_uncovered: days.filter(
      day => model.contact(id, day) is none and after.contact(id, day) is none
    ),
  }

  changes = changes.with_plan(draft) else panic("the model accepts it")
  model = after
}

fn expect_the_same_answers(company: Company, model: Model) {
  for who in Who.all {
    id = id_of(who.slug)
    for day in watched {
      expect cover.follow(company, id, day).contact() == model.contact(id, day)
      expect referral(company, id, day) == model.referral(id, day)
      if model.booked_on(id, day) is some(it) {
        expect company.people[id].schedule.absence(day) == it.plan.purpose.reason
      }

      next = day.through(march(31))[1..].first_where(later => model.contact(id, later) is not none)
      expect cover.next_contact(company, id, day) is some((contact, later))
        and later == next
        and contact == model.contact(id, later)
    }
  }
}

test "plans, forecasts and offers agree with a slow model" (steps: [Step; 8]) {
  var changes = Changes(), model = Model {}
  for step in steps {
    match step {
      :mark(who, day) => {
        changes.set_away(Mark { person: who.slug, day: march(day) }, true)
        model.marks.push((id_of(who.slug), march(day)))
      }
      :choose(who, other) => {
        usual = sample.people[id_of(who.slug)].stand_in else panic("all four have one")
        changes.set_stand_in(who.slug, other?.slug, words.slug(sample.people[usual].name))
        model.own[id_of(who.slug)] = other.map(it => id_of(it.slug))
      }
      :save(filling) => try_saving(edit changes, edit model, filling)
      :remove(who, choice) => {
        plan = model.pick(who, choice)
        changes = changes.without_plan(plan)
        model.booked.retain(it => it.plan != plan)
      }
    }

    expect_the_same_answers(changes.applied_to(sample), model)
  }
}

test "plans that are saved and edited one after another agree with the slow model" (
  fillings: [Filling; 6],
) {
  var changes = Changes(), model = Model {}
  for filling in fillings { try_saving(edit changes, edit model, filling) }

  expect_the_same_answers(changes.applied_to(sample), model)
}

test "all through 2027, everyone is referred as the model says, and never to someone who is away" {
  model = Model {}
  for day in Date { year: 2027, month: 1, day: 1 }.through(Date {
    year: 2027,
    month: 12,
    day: 31,
  }) {
    for id in everyone {
      found = referral(sample, id, day)
      expect found == model.referral(id, day)
      if found is some((_, _, some(contact))) { expect not model.is_away(contact, day) }
    }
  }
}
