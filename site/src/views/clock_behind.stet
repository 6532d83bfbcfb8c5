// Takes the place of a working bus's dates, since the page can't know which day is right.
import locale
import time { Date }
import ../calendar

pub view ClockBehind(last_changed: Date) {
  <p class="alert warning clock-behind" role="alert">
    "This computer says that today is {locale.date(calendar.today)}, but this bus was last changed "
    "on {locale.date(last_changed)}. Its record is kept, and there are no due days or visits until "
    "then. If today's date is right and you can't wait, enter the record again or set the dates."
  </p>
}
