import widgets/shortcuts
import widgets/toasts
import widgets/tooltips
import ./calendar { Calendar, ComputerCalendar }
import ./garage
import ./views/base_picker { BasePicker }
import ./views/bus_form { BusForm }
import ./views/clock_behind { ClockBehind }
import ./views/diary_table { Diary }
import ./views/job_list { JobList }
import ./views/ladder_drawing { LadderDrawing }
import ./views/life_table { LifeTable }
import ./views/method { Method }
import ./views/obstacle { NoLadder }
import ./views/record_dialog { RecordForm }
import ./views/replace_bus { ReplaceQuestion, ask }
import ./views/service_cards { ServiceCards }
import ./views/summary { Summary }
import ./views/toolbar { Toolbar }

with Calendar = ComputerCalendar {}

// Nothing on the page replaces a bus that has work to lose, unless the mechanic has said so.
claim before garage.replace_sheet(next, _) {
  garage.would_lose_work(next) returned false
    or ask() returned :replace
    or (ask() returned :save_first and garage.save_file() returned _)
}

type Shortcut = undo | redo

const commands: List<shortcuts.Command<Shortcut>> = [
  shortcuts.Command { id: :undo, label: "Undo", keys: "mod+z" },
  shortcuts.Command { id: :redo, label: "Redo", keys: "mod+shift+z" },
]

view Page() {
  var listener = shortcuts.Listener()

  fn run(shortcut: Shortcut) {
    match shortcut {
      :undo => garage.undo()
      :redo => garage.redo()
    }
  }

  <div class="page" on.keydown={if @listener.press(event, commands) is some(found) { run(found) }}>
    <header class="masthead">
      <img src="/icon.svg" alt=""/>
      <hgroup>
        <h1>"Fewer Visits to the Garage"</h1>
        <p>"Merge miles, engine hours and months into one service ladder."</p>
      </hgroup>
      <Toolbar/>
    </header>
    if garage.is_unreadable {
      <p class="alert warning" role="alert">
        "The bus that was saved here can't be read, so this is an example."
      </p>
    }
    <ClockBehind/>
    <main>
      <div class="answer">
        match garage.outcome {
          :planned(plan) => <Summary plan={plan}/>
          :blocked(obstacle) => <NoLadder obstacle={obstacle}/>
        }
      </div>
      <div class="inputs">
        <BusForm/>
        <JobList/>
      </div>
      if garage.outcome is :planned(plan) {
        <div class="details">
          <LadderDrawing plan={plan}/>
          <BasePicker plan={plan}/>
          <LifeTable ladder={plan.ladder}/>
          <ServiceCards plan={plan}/>
          <Diary plan={plan}/>
          <Method/>
        </div>
      }
    </main>
    <RecordForm/>
    <ReplaceQuestion/>
    <toasts.ToastList/>
    <tooltips.Tooltips/>
  </div>
}
