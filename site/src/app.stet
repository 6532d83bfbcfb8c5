import widgets/toasts
import widgets/tooltips
import ./garage
import ./views/base_picker { BasePicker }
import ./views/bus_form { BusForm }
import ./views/diary_table { Diary }
import ./views/job_list { JobList }
import ./views/ladder_drawing { LadderDrawing }
import ./views/life_table { LifeTable }
import ./views/obstacle { NoLadder }
import ./views/service_cards { ServiceCards }
import ./views/summary { Summary }
import ./views/toolbar { Toolbar }

view Page() {
  <div class="page">
    <header class="masthead">
      <img src="/icon.svg" alt=""/>
      <hgroup>
        <h1>"Fewer Visits to the Garage"</h1>
        <p>"Merge miles, engine hours and months into one service ladder."</p>
      </hgroup>
      <Toolbar/>
    </header>
    <main>
      <div class="answer">
        match garage.outcome {
          :planned(plan) => <Summary plan={plan}/>
          :blocked(obstacle) => <NoLadder obstacle={obstacle}/>
        }
      </div>
      <div class="inputs">
        <BusForm/>
        <JobList/>
      </div>
      if garage.outcome is :planned(plan) {
        <div class="details">
          <LadderDrawing plan={plan}/>
          <BasePicker plan={plan}/>
          <LifeTable ladder={plan.ladder}/>
          <ServiceCards plan={plan}/>
          <Diary plan={plan}/>
        </div>
      }
    </main>
    <toasts.ToastList/>
    <tooltips.Tooltips/>
  </div>
}
