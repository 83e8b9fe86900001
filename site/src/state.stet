// What the whole page shares: today's date and the company.
import locale
import time { Date }
import ./rules/listing { Directory }
import ./sample/aquarium

pub var today = local_today()
pub live directory = Directory(aquarium.in_week_of(@today))
pub live company = @directory.company

fn local_today() -> Date { locale.local_date(Clock.now()) else time.date(Clock.now()) }

// A tab that's left open overnight mustn't go on giving yesterday's answers.
task follow_the_date {
  loop {
    await sleep(1m)
    if local_today() != @today { @today = local_today() }
  }
}
