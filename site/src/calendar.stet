// Today's date, where the mechanic is.
import locale
import time { Date }

pub var today = read_date()

fn read_date() -> Date { locale.local_date(Clock.now()) else time.date(Clock.now()) }

// One long wait for midnight would run late on a computer that has been asleep.
task follow_clock {
  loop {
    await sleep(1m)

    // Storing the same date would work the diary out again every minute.
    date = read_date()
    if date != @today { @today = date }
  }
}
