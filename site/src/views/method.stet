// What the figures take for granted, for anyone who has to trust them or explain them.
pub view Method() {
  <details class="panel method">
    <summary>"How this is worked out"</summary>
    <ul>
      <li>
        <b>"Limits become days, in the worst case. "</b>
        "Part days are dropped, and months are as short as the calendar can make them, so one "
        "month is 28 days and six are 181. If the bus does more than the daily use that you "
        "entered, its jobs will fall due sooner than this page says."
      </li>
      <li>
        <b>"Every base interval is tried, "</b>
        "up to the soonest limit. Each rung is a whole multiple of the one below, and each job "
        "waits for the highest rung that it can."
      </li>
      <li>
        <b>"A service's miles and hours "</b>
        "are for calling a busy bus in sooner, and count from the last visit that did that service "
        "or a larger one. A's figure is the base interval, times the daily use, times the days it "
        "runs a week, divided by 7. That's rounded to the nearest 500 miles or 25 hours, and a half "
        "goes up, but it's rounded down if going up would put any job past its limit. Under 500 "
        "miles or 25 hours, it just loses its fraction. Each larger service has A's figure times "
        "the number of base intervals in its own. A meter is left off if no job has a limit on it, "
        "or A's figure is 0."
      </li>
      <li>
        <b>"A visit is paid for once, "</b>
        "however many jobs it has. A job that's included in a larger one is free when that's done."
      </li>
      <li>
        <b>"Life thrown away "</b>
        "is a job's price times the share of its limit that was left. A larger job counts only "
        "what it adds to the jobs that it includes. This is part of the cost a year, and not an "
        "extra."
      </li>
      <li>
        <b>"With no ladder, "</b>
        "each job is done on the day that it falls due. Jobs that happen to meet still share a "
        "visit, and included jobs are still free. Yearly figures are long-run averages, to the "
        "nearest dollar. If the visits with no ladder take over a century to repeat, their first "
        "century is used."
      </li>
    </ul>
  </details>
}
