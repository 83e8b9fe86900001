// What the whole page shares: today's date, and the company with the visitor's changes.
import locale
import time { Date }
import ./rules/changes { Mark }
import ./rules/company { PersonId }
import ./rules/forecast { Forecast }
import ./rules/listing { Directory }
import ./rules/plans { Draft, Plan, Verdict }
import ./rules/words
import ./sample/aquarium
import ./saving

// This is a constant so that no answer about a day can depend on when it's asked for.
const original = aquarium.load()

pub var today = local_today()

pub live directory = Directory(saving.current.applied_to(original))
pub live company = @directory.company

pub fn is_marked_away(id: PersonId, day: Date) -> Bool {
  saving.current.marks.has(Mark { person: slug_of(id), day })
}

pub fn mark_away(id: PersonId, day: Date, is_away: Bool) {
  mark = Mark { person: slug_of(id), day }
  saving.change(it => it.set_away(mark, is_away))
}

pub fn choose_stand_in(id: PersonId, stand_in: PersonId?) {
  person = slug_of(id)
  chosen = stand_in.map(it => slug_of(it))
  usual = original.people[id].stand_in.map(it => slug_of(it))
  saving.change(it => it.set_stand_in(person, chosen, usual))
}

pub fn plans_of(id: PersonId) -> List<Plan> { saving.current.plans_of(slug_of(id)) }

pub fn judge(draft: Draft) -> Verdict { draft.judge(saving.current.plans) }

pub fn forecast_of(draft: Draft) -> Forecast? {
  forecast.of_saving(draft, saving.current, original)
}

// Returns false if the draft is refused. It's judged again here, since another tab may just
// have saved a plan that clashes.
pub fn save_plan(draft: Draft) -> Bool {
  saving.change(it => {
    it = it.with_plan(draft) else return false
    true
  })
}

pub fn remove_plan(plan: Plan) { saving.change(it => it = it.without_plan(plan)) }

pub fn slug_of(id: PersonId) -> Text { words.slug(original.people[id].name) }

fn local_today() -> Date { locale.local_date(Clock.now()) else time.date(Clock.now()) }

// A tab that's left open overnight mustn't go on giving yesterday's answers. One long sleep until
// midnight wouldn't do, since timers stop while a laptop is shut.
task follow_the_date {
  loop {
    await sleep(1s)
    if local_today() != @today { @today = local_today() }
  }
}
