import widgets/tooltips
import ./garage
import ./views/summary { Summary }

view Page() {
  <div class="page">
    <header class="masthead">
      <img src="/icon.svg" alt=""/>
      <hgroup>
        <h1>"Fewer Visits to the Garage"</h1>
        <p>"Merge miles, engine hours and months into one service ladder."</p>
      </hgroup>
    </header>
    <main>
      <div class="answer">
        if garage.outcome is :planned(plan) { <Summary plan={plan}/> }
      </div>
    </main>
    <tooltips.Tooltips/>
  </div>
}
