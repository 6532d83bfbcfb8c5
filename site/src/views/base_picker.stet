// Weighs visits against life thrown away, and lets the mechanic overrule the cheapest base.
import ../garage
import ../ladder { Interval }
import ../plan { Plan }
import ../typed_numbers { read_whole }
import ../words
import ./base_chart { BaseChart }
import ./setting { Setting }

pub view BasePicker(plan: Plan) {
  live longest = plan.bases[plan.bases.size - 1]
  live is_in_weeks = plan.bases[0] == 7

  fn base_for(typed: Str) -> Interval? { plan.bases.first_where(base => read_whole(typed) == base) }

  fn choose(base: Interval?) {
    garage.choose_base(if base == plan.cheapest.base { none } else { base })
  }

  <section class="panel picker">
    <hgroup>
      <h2>"Fewer visits, or less waste?"</h2>
      <p>
        "Each bar is a year on the cheapest ladder for one base interval. Pick a bar to use it."
      </p>
    </hgroup>
    <BaseChart plan={plan} on.choose={choose(value)}/>
    <div class="controls">
      <div class="base-field">
        <Setting
          label="Base interval"
          unit="days"
          current="{plan.ladder.base()}"
          advice={
            if @is_in_weeks {
              "Enter a multiple of 7, up to {@longest}."
            } else {
              "Enter whole days, from 1 to {@longest}."
            }
          }
          accepts={typed => base_for(typed) is not none}
          on.enter={choose(base_for(value))}
        />
      </div>
      <label>
        <input
          type="checkbox"
          role="switch"
          checked={garage.sheet.prefers_weeks}
          on.change={garage.prefer_weeks(checked)}
        />
        "Keep visits on one weekday"
      </label>
      <button disabled={garage.sheet.base is none} on.click={choose(none)}>
        "Use the cheapest"
      </button>
    </div>
    <p class="verdict" role="status">{verdict(plan)}</p>
    if garage.sheet.prefers_weeks and not @is_in_weeks {
      <p class="alert warning">
        "A job falls due in under a week, so visits can't keep to one weekday."
      </p>
    }
    if garage.sheet.base is some(chosen) and chosen != plan.ladder.base() {
      <p class="alert warning">
        "Your base of {words.days(chosen)} no longer fits, so the cheapest is used."
      </p>
    }
  </section>
}

fn verdict(plan: Plan) -> Text {
  (base, cheapest) = (plan.ladder.base(), plan.cheapest)
  if base != cheapest.base {
    extra = words.dollars(plan.year.total() - cheapest.year.total())
    return "A base of {words.days(base)} costs {extra} a year more than "
      + "{words.days(cheapest.base)}, with {words.visits(plan.year.visits)} instead of "
      + "{words.visit_count(cheapest.year.visits)}."
  }

  workload = plan.ladder.workload
  first = workload.needs.min_by(need => need.limit) else panic("a workload has jobs")
  "A base of {words.days(base)} is the cheapest. It can't be over {words.days(first.limit)}, "
    + "because of {first.job.name}."
}
