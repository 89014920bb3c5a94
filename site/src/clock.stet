// The clerk's own date, which moves on if the page is left open overnight.
import locale
import time

pub var today = local_today()

fn local_today() -> time.Date { locale.local_date(Clock.now()) else time.date(Clock.now()) }

task keep_up {
  loop {
    await sleep(1m)
    @today = local_today()
  }
}
