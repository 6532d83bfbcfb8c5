// One turn of the ladder. Each job has a row, and each visit is a tower of the jobs that it does.
import extra/data_table/pagination { Pagination }
import ../costs { Service }
import ../ladder { Placed }
import ../plan { Plan }
import ../words

// Any more would be too thin to see.
const visits_a_page = 72

pub view LadderDrawing(plan: Plan) {
  var page = 1

  live all_days = plan.visit_days(plan.ladder.cycle())
  live page_count = Size(@all_days.size.ceil_div(visits_a_page))
  live page_shown = Size(@page.clamp(1, @page_count))
  live skipped = (@page_shown - 1) * visits_a_page
  live days = @all_days[@skipped..min(@skipped + visits_a_page, @all_days.size)].list()

  <section class="panel">
    <header>
      <hgroup>
        <h2>"The service ladder"</h2>
        <p class="cycle">
          "{@all_days.size.with_noun("visit", "visits")} in {words.days(plan.ladder.cycle())}, "
          "and then it starts over. Each service also does all the jobs below it."
        </p>
      </hgroup>
      <ul class="legend">
        <li><i class="block"></i>"Charged"</li>
        <li><i class="block included"></i>"Included in a larger job"</li>
      </ul>
    </header>
    <div class="ladder">
      for service in plan.services.reversed() { <Rung plan={plan} service={service} days={@days}/> }
      <Axis plan={plan} days={@days}/>
    </div>
    if @page_count > 1 {
      <p class="aside">"This part runs from day {@days[0]} to day {@days[@days.size - 1]}."</p>
      <Pagination
        page={@page_shown}
        page_count={@page_count}
        label="Parts of the ladder"
        on.change={@page = value}
      />
    }
  </section>
}

view Rung(plan: Plan, service: Service, days: List<Size>) {
  <div class="rung rung-{service.rung}">
    <div class="interval">
      <b class="letter">{words.letter(service.rung)}</b>
      <span>
        <strong>{words.days(service.interval)}</strong>
        <small>"{(service.interval / plan.ladder.base()).with_commas()} × base"</small>
      </span>
    </div>
    <div class="rows">
      for item in plan.ladder.placed if item.interval == service.interval key item.job.id {
        <JobRow plan={plan} item={item} days={days}/>
      }
    </div>
  </div>
}

view JobRow(plan: Plan, item: Placed, days: List<Size>) {
  <div class="job-row">
    <span class="job-name" title={item.job.name}>{item.job.name}</span>
    <div class="track" aria-hidden="true">
      for day in days {
        <span>
          if plan.service_on(day).bill.line_for(item.job) is some(line) {
            cost = if line.is_included { "included" } else { words.price(line.charge()) }
            <i
              class="block"
              class.included={line.is_included}
              data-tip="{item.job.name}, day {day}: {cost}"
            ></i>
          }
        </span>
      }
    </div>
  </div>
}

// When the visits are close together, only the larger services have room for a label.
view Axis(plan: Plan, days: List<Size>) {
  <div class="axis">
    <div class="axis-names">
      <span>"Service"</span>
      <span>"Day"</span>
      if days.size <= 12 { <span class="visit-bill">"Bill"</span> }
    </div>
    <div class="track">
      for day in days {
        service = plan.service_on(day)
        room = service.interval / plan.ladder.base()
        <span>
          if room * 18 >= days.size {
            <span class="visit rung-{service.rung}" class.minor={room * 6 < days.size}>
              <b class="letter">{words.letter(service.rung)}</b>
              <span class="visit-day">"{day}"</span>
              if days.size <= 12 {
                <span class="visit-bill">{words.price(service.bill.total)}</span>
              }
            </span>
          }
        </span>
      }
    </div>
  </div>
}
