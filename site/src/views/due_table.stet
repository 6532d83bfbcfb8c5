// When each of a working bus's jobs is due, and why.
import fields
import locale
import time { Date }
import extra/data_table
import ../due { Cause }
import ../jobs { Job, max_jobs }
import ../record { Record, Status }
import ../workload { Workload }

data DueRow { id: Size, job: Text, last: Date?, due: Date, reason: Text, mark: Text }
DueRow is fields.Fields

const columns: List<data_table.Column> = [
  data_table.column("job", "Job", cell_class: "wrap"),
  data_table.column("last", "Last done"),
  data_table.column("due", "Due"),
  data_table.column("reason", "Set by", sortable: false, cell_class: "wrap"),
]

pub view DueTable(record: Record, workload: Workload) {
  var query = data_table.Query { page_size: max_jobs }

  live rows = workload.jobs.all.map(job => row_for(job, record, workload))
  live table = data_table.table(@rows, row => "{row.id}", columns, @query, on.query: @query = value)

  <data_table.Table class="dues" table={@table} label="When each job is due">
    view cell(row, field) {
      match field {
        "job" => <span class="job">{row.job}</span>
        "last" => <span class="last-done">{row.last.map(date => locale.date(date)) else "–"}</span>
        "due" => <span class="due-day">{locale.date(row.due)}</span>
        else => <span class="reason">
          if row.mark != "" { <span class="badge danger">{row.mark}</span>" " }
          {row.reason}
        </span>
      }
    }
  </data_table.Table>
}

fn row_for(job: Job, record: Record, workload: Workload) -> DueRow {
  standing = record.standing(job, workload.bus.usage)
  (mark, reason) = match standing.status {
    :no_record => ("no record", "")
    :overdue(cause) => ("overdue", describe(cause))
    :in_time(cause) => ("", describe(cause))
  }

  DueRow {
    id: job.id,
    job: job.name,
    last: record.entry_for(job).last()?.date,
    due: standing.due,
    reason,
    mark,
  }
}

table describe(cause: Cause) -> Text {
  :limit(:miles)  => "miles"
  :limit(:hours)  => "hours"
  :limit(:months) => "months"
  :twenty_years   => "twenty years"
  :earlier_limit  => "an earlier, shorter limit"
}
