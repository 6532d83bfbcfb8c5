// A checklist and a bill for each service.
import ../bargains { bargain_on }
import ../bill { Line }
import ../call_in { Gauge, call_in_at }
import ../costs { Service }
import ../jobs { Job }
import ../ladder { Ladder }
import ../plan { Plan }
import ../words

pub view ServiceCards(plan: Plan) {
  <section class="panel">
    <hgroup>
      <h2>"What each service does"</h2>
      <p>"When two services fall on one day, only the larger is done and billed."</p>
    </hgroup>
    <div class="cards">
      for service in plan.services { <ServiceCard service={service} ladder={plan.ladder}/> }
    </div>
    for job in plan.ladder.workload.jobs.all { <BargainNote plan={plan} job={job}/> }
  </section>
}

view BargainNote(plan: Plan, job: Job) {
  bargain = bargain_on(plan, job) else return

  <p class="alert warning bargain">
    "{job.name} costs {words.price(job.price)}, but "
    match bargain {
      :sure(service, paid) => {
        "the {words.letter(service.rung)} service pays {words.price(paid)} for jobs that it includes. "
        "Shorten its limit to {words.days(service.interval)} to have it done in their place."
      }
      :possible(paid) => {
        "it includes {words.price(paid)} of jobs that fall due sooner. "
        "Shortening its limit may give a cheaper ladder."
      }
    }
  </p>
}

view ServiceCard(service: Service, ladder: Ladder) {
  live visits = ladder.cycle() / ladder.base()
  live figures = Gauge.all.filter_map(gauge => {
    call_in_at(ladder, service.interval, gauge).map(figure => words.limit(figure, gauge.meter))
  })

  <article class="service rung-{service.rung}">
    <header>
      <h3>"{words.letter(service.rung)} service"</h3>
      <p>"Due {words.every_so_often(service.interval)}"</p>
      if not @figures.is_empty() {
        <p class="call-in">"or {@figures.join(" or ")}, whichever comes first"</p>
      }
      <p>"{service.times_a_cycle.with_commas()} of {@visits.with_noun("visit", "visits")}"</p>
    </header>
    <dl>
      // The jobs that set this service apart come first.
      for line in service.bill.lines.sorted_by(line => -line.item.interval) key line.item.job.id {
        <BillLine line={line} class.own={line.item.interval == service.interval}/>
      }
      <div class="off-road">
        <dt>"Time off the road"</dt><dd>{words.price(service.bill.off_road)}</dd>
      </div>
      <div class="total"><dt>"Total"</dt><dd>{words.price(service.bill.total)}</dd></div>
    </dl>
  </article>
}

view BillLine(line: Line, ...div) {
  <div ...>
    <dt>{line.item.job.name}</dt>
    if line.is_included {
      <dd class="free">"included"</dd>
    } else {
      <dd>{words.price(line.charge())}</dd>
    }
  </div>
}
