// The dates of the coming visits.
import browser
import fields
import icons { Icon }
import locale
import time { Date }
import extra/data_table
import ../calendar
import ../costs { Service }
import ../diary { Booking }
import ../diary_from_record { joined_visits }
import ../diary_from_start { dates_for }
import ../garage
import ../in_service { InService }
import ../jobs { Money }
import ../logbook { Overrun }
import ../passing_days { in_service_on }
import ../plan { Plan }
import ../printing
import ../record_form
import ../spreadsheet { as_spreadsheet }
import ../words
import ../wrong_clock { day_awaited }
import ./due_table { DueTable }
import ./first_visit { FirstVisit }

data VisitRow { date: Date, rung: Size, jobs: Text, catch_ups: Text, bill: Money }
VisitRow is fields.Fields

const columns: List<data_table.Column> = [
  data_table.column("date", "Date"),
  data_table.column("rung", "Service"),
  data_table.column("jobs", "Jobs", sortable: false, cell_class: "wrap"),
  data_table.column("bill", "Bill"),
]

pub view Diary(plan: Plan) {
  live is_unset = garage.sheet.start is none and garage.sheet.in_service is none

  <section class="panel diary" tabindex="-1" class.unset={@is_unset}>
    <hgroup>
      <h2>"The coming visits"</h2>
      <p>
        "The ladder starts from a day when every job is done, or from the bus's service record. It "
        "counts on each visit that's listed here being made."
      </p>
    </hgroup>
    <div class="starts">
      <StartForm first={garage.sheet.start else calendar.today}/>
      <button on.click={record_form.open()}>"Already in service"</button>
    </div>
    if day_awaited(garage.sheet, calendar.today) is some(day) {
      <p class="alert warning">
        "There are no due days or visits while this computer's date is before {locale.date(day)}."
      </p>
    } else if in_service_on(calendar.today, garage.sheet, copy plan.ladder) is some(in_service) {
      <Joined plan={plan} in_service={in_service}/>
    } else if garage.sheet.start is some(start) {
      match dates_for(plan, start, garage.sheet.logbook, calendar.today) {
        :listed(bookings) => <Bookings bookings={bookings}/>
        :held_back(overrun) => <HeldBack overrun={overrun} start={start}/>
      }
    }
  </section>
}

view Joined(plan: Plan, in_service: InService) {
  live bookings = joined_visits(plan, in_service)

  <DueTable record={in_service.record} workload={plan.ladder.workload}/>
  if @bookings.first() is some(first) {
    <FirstVisit first={first.date} in_service={in_service} ladder={plan.ladder}/>
  }
  <Bookings bookings={@bookings}/>
}

view HeldBack(overrun: Overrun, start: Date) {
  <p class="alert danger held-back" role="alert">
    "There are no dates, since this plan would leave {overrun.job.name} for "
    "{words.days(overrun.wait)}, and it can only wait {overrun.limit.with_commas()}. Catch up, "
    "go back to the plan that the bus has kept to, or start again from a day when every job is done."
  </p>
  <p class="aside vouch">
    "To catch up, the bus joins this ladder from the visits that were listed before."
  </p>
  <button class="vouch" on.click={garage.catch_up()}>"Catch up"</button>
  <p class="aside vouch">
    "If the bus has had all of this plan's visits since {locale.date(start)}, and these figures "
    "have been true all along, the dates are safe."
  </p>
  <button class="vouch" on.click={garage.vouch_for_plan()}>"It has kept to this plan"</button>
}

// The date waits for its button, since one that's half typed would be saved otherwise.
view StartForm(first: Date) {
  var date: Date? = first

  task follow_sheet {
    restart on first

    @date = first
  }

  <form on.submit={garage.start_on(@date)}>
    <label>"Every job is done on" <input type="date" required value={edit @date}/></label>
    <button>"Set the dates"</button>
  </form>
}

view Bookings(bookings: List<Booking>) {
  var query = data_table.Query {}

  live rows = bookings.map(row_for)
  live table = data_table.table(
    @rows,
    row => "{row.date}",
    columns,
    if printing.is_printing { @query.with_page_size(bookings.size) } else { @query },
    default_sort: "date",
    on.query: @query = value,
  )

  fn download() {
    Files.download(
      File([as_spreadsheet(bookings)], "{words.file_stem(garage.sheet.bus.name)}-visits.csv")
    )
  }

  <data_table.Table class="visits" table={@table} label="The coming visits">
    view cell(row, field) {
      match field {
        "date" => <span class="date">
          "{locale.date(row.date, :short_weekday)}, {locale.date(row.date)}"
        </span>
        "rung" => <b class="letter rung-{row.rung}">{words.letter(row.rung)}</b>
        "jobs" => {
          <span class="jobs">{row.jobs}</span>
          if row.catch_ups != "" {
            <span class="catch-up">
              <span class="badge warning">"Catch-up"</span>" {row.catch_ups}"
            </span>
          }
        }
        else => <span class="bill">{words.price(row.bill)}</span>
      }
    }
  </data_table.Table>
  if @table.page_count > 1 {
    <data_table.Footer table={@table} label="Pages of visits"/>
  }
  <button class="download" on.click={download()}>
    <Icon name={icons.download}/>"Download as a spreadsheet"
  </button>
}

fn row_for(booking: Booking) -> VisitRow {
  VisitRow {
    date: booking.date,
    rung: booking.service.rung,
    jobs: main_jobs(booking.service),
    catch_ups: catch_ups(booking),
    bill: booking.bill().total,
  }
}

// Names the jobs on the service's own rung, and counts those below it.
fn main_jobs(service: Service) -> Text {
  own = service.bill.lines.filter(line => line.item.interval == service.interval)
  names = own.map(line => line.item.job.name).join(", ")
  others = service.bill.lines.size - own.size
  if others == 0 { names } else { "{names} and {others} more" }
}

// For example, "Major, with Oil free".
fn catch_ups(booking: Booking) -> Text {
  bill = booking.own_bill else return ""
  lines = bill.lines.filter(line => booking.catches_up(line))
  charged = lines.filter(line => not line.is_included).map(line => line.item.job.name).join(", ")
  free = lines.filter(line => line.is_included).map(line => line.item.job.name).join(", ")
  if free == "" { charged } else { "{charged}, with {free} free" }
}
