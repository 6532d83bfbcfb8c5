// Warns that a working bus was changed on a later day. The page can't know which day is right.
import locale
import ../calendar
import ../garage
import ../wrong_clock { day_awaited }

pub view ClockBehind() {
  if day_awaited(garage.sheet, calendar.today) is some(day) {
    <p class="alert warning clock-behind" role="alert">
      "This computer says that today is {locale.date(calendar.today)}, but this bus was last "
      "changed on {locale.date(day)}. Its record is kept, and there are no due days or visits until "
      "then. Check the computer's date. If that's right, wait, or start afresh by saving the record "
      "or setting the dates."
    </p>
  }
}
