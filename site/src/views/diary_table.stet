// The dates of the coming visits.
import browser
import fields
import icons { Icon }
import locale
import time { Date }
import extra/data_table
import ../calendar
import ../costs { Service }
import ../diary { Booking, as_spreadsheet, dates_for }
import ../garage
import ../jobs { Money }
import ../logbook { Overrun }
import ../plan { Plan }
import ../words

data VisitRow { date: Date, rung: Size, jobs: Text, bill: Money }
VisitRow is fields.Fields

const columns: List<data_table.Column> = [
  data_table.column("date", "Date"),
  data_table.column("rung", "Service"),
  data_table.column("jobs", "Jobs", sortable: false, cell_class: "wrap"),
  data_table.column("bill", "Bill"),
]

pub view Diary(plan: Plan) {
  <section class="panel diary" tabindex="-1" class.unset={garage.sheet.start is none}>
    <hgroup>
      <h2>"The coming visits"</h2>
      <p>
        "The ladder starts from a day when every job is done, and counts on each visit that's "
        "listed here being made."
      </p>
    </hgroup>
    <StartForm first={garage.sheet.start else calendar.today}/>
    if garage.sheet.start is some(start) {
      match dates_for(plan, start, garage.sheet.logbook, calendar.today) {
        :listed(bookings) => <Bookings bookings={bookings}/>
        :held_back(overrun) => <HeldBack overrun={overrun} start={start}/>
      }
    }
  </section>
}

view HeldBack(overrun: Overrun, start: Date) {
  <p class="alert danger held-back" role="alert">
    "There are no dates, since this plan would leave {overrun.job.name} for "
    "{words.days(overrun.wait)}, and it can only wait {overrun.limit.with_commas()}. Go back to "
    "the plan that the bus has kept to, or start again from a day when every job is done."
  </p>
  <p class="aside vouch">
    "If the bus has had all of this plan's visits since {locale.date(start)}, and these figures "
    "have been true all along, the dates are safe."
  </p>
  <button class="vouch" on.click={garage.vouch_for_plan()}>"It has kept to this plan"</button>
}

// The date waits for its button, since one that's half typed would be saved otherwise.
view StartForm(first: Date) {
  var date: Date? = first

  task follow_sheet {
    restart on first

    @date = first
  }

  <form on.submit={garage.start_on(@date)}>
    <label>"Every job is done on" <input type="date" required value={edit @date}/></label>
    <button>"Set the dates"</button>
  </form>
}

view Bookings(bookings: List<Booking>) {
  var query = data_table.Query {}
  var is_printing = false

  live rows = bookings.map(row_for)
  live table = data_table.table(
    @rows,
    row => "{row.date}",
    columns,
    if @is_printing { @query.with_page_size(bookings.size) } else { @query },
    default_sort: "date",
    on.query: @query = value,
  )

  // Paper can't be paged through, so it gets every visit.
  task follow_printing {
    loop {
      await Window.wait_for(["beforeprint"])
      @is_printing = true
      await Window.wait_for(["afterprint"])
      @is_printing = false
    }
  }

  fn download() {
    Files.download(
      File([as_spreadsheet(bookings)], "{words.file_stem(garage.sheet.bus.name)}-visits.csv")
    )
  }

  <data_table.Table table={@table} label="The coming visits" cards={false}>
    view cell(row, field) {
      match field {
        "date" => <span class="date">
          "{locale.date(row.date, :short_weekday)}, {locale.date(row.date)}"
        </span>
        "rung" => <b class="letter rung-{row.rung}">{words.letter(row.rung)}</b>
        "jobs" => <span class="jobs">{row.jobs}</span>
        else => <span class="bill">{words.price(row.bill)}</span>
      }
    }
  </data_table.Table>
  if @table.page_count > 1 {
    <data_table.Footer table={@table} label="Pages of visits"/>
  }
  <button class="download" on.click={download()}>
    <Icon name={icons.download}/>"Download as a spreadsheet"
  </button>
}

fn row_for(booking: Booking) -> VisitRow {
  bill = booking.service.bill
  VisitRow {
    date: booking.date,
    rung: booking.service.rung,
    jobs: main_jobs(booking.service),
    bill: bill.total,
  }
}

// Names the jobs on the service's own rung, and counts those below it.
fn main_jobs(service: Service) -> Text {
  own = service.bill.lines.filter(line => line.item.interval == service.interval)
  names = own.map(line => line.item.job.name).join(", ")
  others = service.bill.lines.size - own.size
  if others == 0 { names } else { "{names} and {others} more" }
}
