// The date on the reader's device.
import locale
import time

pub var date = read_date()

fn read_date() -> time.Date { locale.local_date(Clock.now()) else time.date(Clock.now()) }

// A page may be left open overnight.
task follow_the_clock {
  loop {
    await sleep(1m)
    @date = read_date()
  }
}
