// The answer at a glance: how many visits are saved, what that's worth, and a year on the road.
import ../costs { days_a_year }
import ../plan { Plan }
import ../words

pub view Summary(plan: Plan) {
  live saving = plan.own_clocks.total - plan.year.total()
  live without_ladder = words.visit_count(plan.own_clocks.visits)

  <section class="summary" aria-label="Summary">
    <h2>
      <strong>"{words.visits(plan.year.visits)} a year"</strong>
      if words.visit_count(plan.year.visits) == @without_ladder {
        ", as without a ladder"
      } else {
        ", instead of {@without_ladder}"
      }
    </h2>
    <Roads plan={plan}/>
    <dl class="figures">
      <Figure name="Base interval" figure={words.days(plan.ladder.base())}>
        if plan.ladder.base() == plan.cheapest.base {
          "the cheapest one tried"
        } else {
          "your choice"
        }
      </Figure>
      <Figure name="Cost a year" figure={words.dollars(plan.year.total())}>
        "{words.dollars(plan.year.off_road)} of it is time off the road"
      </Figure>
      <Figure name="Life thrown away" figure={words.dollars(plan.year.wasted)}>
        "a year, on jobs done early"
      </Figure>
      <Figure
        name={if @saving < 0 { "Extra cost" } else { "Saving" }}
        figure={words.dollars(@saving.abs())}
        class.saving={@saving > 0}
        class.loss={@saving < 0}
      >
        "a year, against {words.dollars(plan.own_clocks.total)} with no ladder"
      </Figure>
    </dl>
  </section>
}

view Figure(name: Str, figure: Str, children: view(), ...div) {
  <div ...>
    <dt>{name}</dt>
    <dd class="figure">{figure}</dd>
    <dd class="note">children()</dd>
  </div>
}

const own_clocks_name = "Each job on its own clock"
const ladder_name = "On the ladder"

// The first year as two roads, with a stop for each visit.
view Roads(plan: Plan) {
  live ladder_days = plan.visit_days(days_a_year)

  <div class="roads">
    <Road name={own_clocks_name} visits={plan.own_clocks.first_year.size}>
      for day in plan.own_clocks.first_year {
        <span class="stop" style.left="{percent_of_year(day)}%" data-tip="Day {day}"></span>
      }
    </Road>
    <Road name={ladder_name} visits={@ladder_days.size}>
      for day in @ladder_days {
        rung = plan.service_on(day).rung
        <span
          class="stop rung-{rung}"
          class.lettered={@ladder_days.size <= 27}
          style.left="{percent_of_year(day)}%"
          data-tip="Day {day}: {words.letter(rung)} service"
        >
          <b>{words.letter(rung)}</b>
        </span>
      }
    </Road>
    <DayLists plan={plan} ladder_days={@ladder_days}/>
  </div>
}

// What the stops' tooltips say, for anyone who can't point at them.
view DayLists(plan: Plan, ladder_days: List<Size>) {
  live own_clocks = plan.own_clocks.first_year.map(day => "{day}")
  live ladder = ladder_days.map(day => "{day} {words.letter(plan.service_on(day).rung)}")

  <details class="days">
    <summary>"The days of these visits"</summary>
    <dl>
      for (name, days) in [(own_clocks_name, @own_clocks), (ladder_name, @ladder)] key name {
        <dt>{name}</dt>
        <dd>
          if days.is_empty() { "None" } else { {days.join(", ")} }
        </dd>
      }
    </dl>
  </details>
}

view Road(name: Str, visits: Int, children: view()) {
  <figure>
    <figcaption>
      <span>{name}</span>
      <span>"{visits.with_noun("visit", "visits")} in the first year"</span>
    </figcaption>
    <div class="road" aria-hidden="true">
      <Bus/>
      <div class="lane">children()</div>
    </div>
  </figure>
}

view Bus() {
  <svg class="bus" viewBox="0 0 64 28">
    <path d="M4 1h50q5 0 6 5l2 8v7q0 2-2 2H4q-3 0-3-3V4q0-3 3-3z" fill="#f7b916"/>
    <path d="M5 5h9v7H5zM16 5h9v7h-9zM27 5h9v7h-9zM38 5h8v7h-8zM49 5h7l2 9h-9z" fill="#23262b"/>
    <path d="M1 16h60" stroke="#23262b"/>
    <circle cx="15" cy="23" r="4" fill="#111" stroke="#c9ccd1" stroke-width="1.5"/>
    <circle cx="47" cy="23" r="4" fill="#111" stroke="#c9ccd1" stroke-width="1.5"/>
  </svg>
}

fn percent_of_year(day: Int) -> F64 { F64(day * 100) / F64(days_a_year) }
