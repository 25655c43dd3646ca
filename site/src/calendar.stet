import locale
import time

// The date where the reader is.
pub var today = local_date()

// A tab may be left open overnight.
task follow_date {
  loop {
    await sleep(1m)
    @today = local_date()
  }
}

fn local_date() -> time.Date {
  now = Clock.now()
  locale.local_date(now) else time.date(now)
}
