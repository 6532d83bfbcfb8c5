// Today's date, where the mechanic is.
import locale
import time { Date }

// It's a port so that a test can put the computer's clock back.
pub port Calendar {
  today() -> Date
}

pub data ComputerCalendar {}

pub ComputerCalendar is Calendar {
  fn today(self) -> Date { locale.local_date(Clock.now()) else time.date(Clock.now()) }
}

pub var today = Calendar.today()

// One long wait for midnight would run late on a computer that has been asleep.
task follow_clock {
  loop {
    await sleep(1m)

    // Storing the same date would work the diary out again every minute.
    date = Calendar.today()
    if date != @today { @today = date }
  }
}
