import ../words
import ../workload { Obstacle }

// Takes the summary's place when there can't be a ladder.
pub view NoLadder(obstacle: Obstacle) {
  <section class="panel no-ladder">
    match obstacle {
      :no_jobs => {
        <h2>"No jobs yet"</h2>
        <p>"Add each job from the bus's maintenance manual, and the ladder will be drawn here."</p>
      }
      :too_soon(job) => {
        <h2 class="danger">"No ladder can keep up"</h2>
        <p role="alert">
          "{job.name} is due every {words.all_limits(job.limits)}, and the bus goes past that in a "
          "single day. Check that job's limits, and the bus's daily use."
        </p>
      }
    }
  </section>
}
