// A bar for each base interval. They're radio buttons, so the arrow keys move among them.
import ../ladder { Interval }
import ../plan { Plan, Trial }
import ../words

pub view BaseChart(plan: Plan, on.choose: Interval) {
  // Life that's used costs much the same on any ladder. The bars leave that out, so that what
  // differs can be seen.
  live floor = plan.trials.map(trial => trial.year.used).min() else 0
  live step = grid_step((plan.trials.map(trial => trial.year.total()).max() else 0) - @floor)
  live top = @step * grid_lines

  <div class="chart" class.crowded={plan.trials.size > 12} class.packed={plan.trials.size > 28}>
    <div class="scale" aria-hidden="true">
      for line in reverse 0..=grid_lines { <span>{words.dollars(line * @step)}</span> }
    </div>
    <div class="bars" role="radiogroup" aria-label="Base intervals that were tried">
      for trial in plan.trials {
        <label
          class="bar"
          class.cheapest={trial.base == plan.cheapest.base}
          class.chosen={trial.base == plan.ladder.base()}
          data-tip={describe(trial)}
        >
          <input
            type="radio"
            name="base"
            aria-label={describe(trial)}
            checked={trial.base == plan.ladder.base()}
            on.change={on.choose(trial.base)}
          />
          <span class="pile">
            if trial.base == plan.cheapest.base { <span class="flag">"Cheapest"</span> }
            <i class="wasted" style.height="{percent(trial.year.wasted, @top)}%"></i>
            <i class="off-road" style.height="{percent(trial.year.off_road, @top)}%"></i>
            <i class="used" style.height="{percent(trial.year.used - @floor, @top)}%"></i>
          </span>
          <span class="base">"{trial.base}"</span>
        </label>
      }
    </div>
  </div>
  <ul class="legend">
    <li><i class="swatch off-road"></i>"Time off the road"</li>
    <li><i class="swatch wasted"></i>"Life thrown away"</li>
    <li class="floor">
      "Both are on top of about {words.dollars(@floor)} a year for the life that's used."
    </li>
  </ul>
}

const grid_lines = 4

// The smallest round number of dollars between grid lines that leaves room for the tallest bar.
fn grid_step(tallest: Int) -> Int {
  var power = 1
  loop {
    for round in [2, 3, 4, 5, 6, 8, 10, 15] {
      if round * power * grid_lines >= tallest { return round * power }
    }

    power *= 10
  }
}

expect [0, 8, 9, 4001, 12_000].map(grid_step) == [2, 2, 3, 1500, 3000]

fn percent(part: Int, whole: Int) -> F64 { F64(part * 100) / F64(whole) }

fn describe(trial: Trial) -> Text {
  year = trial.year
  "{words.days(trial.base)}: {words.dollars(year.total())} a year, "
    + "with {words.visits(year.visits)} and {words.dollars(year.wasted)} thrown away"
}
