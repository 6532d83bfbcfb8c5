// Lets the mechanic choose the day on which a working bus joins the ladder.
import locale
import time { Date }
import ../garage
import ../in_service { InService }
import ../ladder { Ladder }
import ../timetable { can_be_first, last_first_day }

// `first` is the first date that's listed. The field waits for its button, as the start's does.
pub view FirstVisit(first: Date, in_service: InService, ladder: Ladder) {
  var date: Date? = first
  var was_refused = false

  live today = in_service.record.day
  live dues = in_service.dues(ladder)
  live is_chosen =
    in_service.timetable is some(timetable) and timetable.is_chosen and timetable.first == first
  live is_refused =
    @was_refused and @date is some(date) and not can_be_first(date, ladder, @dues, @today)

  task follow_sheet {
    restart on first

    (@date, @was_refused) = (first, false)
  }

  fn use_cheapest() {
    _ = garage.choose_first_visit(none)
    @date = first
  }

  <form on.submit={@was_refused = not garage.choose_first_visit(@date)}>
    <label>
      "First visit on"
      <input
        type="date"
        required
        aria-invalid={@is_refused}
        value={edit @date}
        on.input={@was_refused = false}
      />
    </label>
    <button>"Choose this day"</button>
    <button type="button" disabled={not @is_chosen} on.click={use_cheapest()}>
      "Use the cheapest day"
    </button>
    if @is_refused {
      <p class="alert danger" role="alert">
        "The first visit can't be before today, and the last day for it is "
        "{locale.date(last_first_day(ladder, @dues, @today))}."
      </p>
    }
  </form>
}
