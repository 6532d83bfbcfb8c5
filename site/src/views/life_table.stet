// Each job's limit in days, its place on the ladder, and the life that it throws away there.
import fields
import extra/data_table
import ../costs { waste_by_job, whole_dollars }
import ../jobs { max_jobs }
import ../ladder { Ladder, Placed }
import ../words

// `percent_used` is rounded down, so that only a job that runs to its very limit shows 100.
data LifeRow {
  id: Int,
  name: Text,
  limit: Int,
  first_limit: Text,
  interval: Int,
  rung: Size,
  percent_used: Int,
  wasted: Int,
}

LifeRow is fields.Fields

const columns: List<data_table.Column> = [
  data_table.column("name", "Job", cell_class: "wrap"),
  data_table.column("limit", "Due after"),
  data_table.column("interval", "Done every"),
  data_table.column("percent_used", "Life used"),
  data_table.column("wasted", "Waste a year"),
]

pub view LifeTable(ladder: Ladder) {
  var query = data_table.Query { page_size: max_jobs }

  live rows = life_rows(ladder)
  live table = data_table.table(
    @rows,
    row => "{row.id}",
    columns,
    @query,
    default_sort: "-wasted",
    on.query: @query = value,
  )

  <section class="panel life">
    <hgroup>
      <h2>"Useful life thrown away"</h2>
      <p>"A job that's done early loses the share of its price that it had left to run."</p>
    </hgroup>
    <data_table.Table table={@table} label="Useful life thrown away">
      view cell(row, field) {
        match field {
          "limit" => <span class="limit">
            <small>"{row.first_limit} → "</small>{words.days(row.limit)}
          </span>
          "interval" => <Rung row={row}/>
          "percent_used" => <LifeBar row={row}/>
          "wasted" => <span class="waste">{words.dollars(row.wasted)}</span>
          else => <span class="name">{row.name}</span>
        }
      }
    </data_table.Table>
  </section>
}

view Rung(row: LifeRow) {
  <span class="done rung-{row.rung}">
    "{words.days(row.interval)} "
    <b class="letter">{words.letter(row.rung)}</b>
  </span>
}

view LifeBar(row: LifeRow) {
  <span class="life-used">
    <span class="gauge"><i style.width="{row.percent_used}%"></i></span>
    <span class="percent">"{row.percent_used}%"</span>
  </span>
}

fn life_rows(ladder: Ladder) -> List<LifeRow> {
  wasted = waste_by_job(ladder)
  ladder.placed.map(item => LifeRow {
    id: item.job.id,
    name: item.job.name,
    limit: item.limit,
    first_limit: first_limit(item, ladder),
    interval: item.interval,
    rung: ladder.rungs.days.find(item.interval) else panic("every job is on a rung"),
    percent_used: item.interval * 100 / item.limit,
    wasted: whole_dollars(wasted.get(item.job.id) else panic("every job has a figure")),
  })
}

fn first_limit(item: Placed, ladder: Ladder) -> Text {
  meter = item.job.limits.first_meter(ladder.workload.bus.usage) else return "20-year cap"
  words.limit(item.job.limits.on(meter) else panic("that meter has a limit"), meter)
}
