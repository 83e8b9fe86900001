// What the whole page shares: today's date, and the company with the visitor's changes.
import locale
import storage
import time { Date }
import ./rules/changes { Absence, Changes }
import ./rules/company { PersonId }
import ./rules/forecast { Forecast }
import ./rules/listing { Directory }
import ./rules/plans { Entries, Plan, Verdict }
import ./rules/words
import ./sample/aquarium

const storage_key = "changes"

// This is a constant so that no answer about a day can depend on when it's asked for.
const original = aquarium.load()

pub var today = local_today()

// This holds the changes even if they can't be saved, and views/warnings.stet then says so.
live saved = storage.slot(storage_key, Changes(), from_text: changes.parse, shows_notice: false)

// This is never written, so it holds just what has reached the storage.
live stored = storage.slot(storage_key, Changes(), from_text: changes.parse)
live after_reload = if @stored.is_unreadable { Changes() } else { @stored.value }

pub live directory = Directory(@saved.value.applied_to(original))
pub live company = @directory.company
pub live change_count = @saved.value.count()
pub live are_changes_unreadable = @saved.is_unreadable

// A failed save alone doesn't tell, since it may have undone an earlier one, or changed nothing.
pub live are_changes_unsaved = @saved.has_failed and not @saved.value.is_same_as(@after_reload)

pub fn is_marked_away(id: PersonId, day: Date) -> Bool {
  @saved.value.absences.has(Absence { person: slug_of(id), day })
}

pub fn mark_away(id: PersonId, day: Date, is_away: Bool) {
  absence = Absence { person: slug_of(id), day }
  @saved.change(it => it.set_away(absence, is_away))
}

pub fn choose_stand_in(id: PersonId, stand_in: PersonId?) {
  person = slug_of(id)
  chosen = stand_in.map(it => slug_of(it))
  usual = original.people[id].stand_in.map(it => slug_of(it))
  @saved.change(it => it.set_stand_in(person, chosen, usual))
}

pub fn plans_of(id: PersonId) -> List<Plan> { @saved.value.plans_of(slug_of(id)) }

pub fn judge(entries: Entries) -> Verdict { entries.judge(@saved.value.plans) }

pub fn forecast_of(entries: Entries) -> Forecast? {
  forecast.of_saving(entries, @saved.value, original)
}

// Returns false if the entries are refused. They're judged against the newest saved plans, which
// may have one from another tab that this one hasn't heard of yet.
pub fn save_plan(entries: Entries) -> Bool {
  @saved.change(it => {
    it = it.with_plan(entries) else return false
    true
  })
}

pub fn remove_plan(plan: Plan) { @saved.change(it => it = it.without_plan(plan)) }

pub fn discard_changes() {
  // An unreadable slot's value is empty already, so `set` alone would leave the damaged text.
  if @saved.is_unreadable { _ = Storage.set(:local, storage_key, none) }
  @saved.set(Changes())
}

pub fn slug_of(id: PersonId) -> Text { words.slug(original.people[id].name) }

fn local_today() -> Date { locale.local_date(Clock.now()) else time.date(Clock.now()) }

// A tab that's left open overnight mustn't go on giving yesterday's answers. One long sleep until
// midnight wouldn't do, since timers stop while a laptop is shut.
task follow_the_date {
  loop {
    await sleep(1s)
    if local_today() != @today { @today = local_today() }
  }
}
