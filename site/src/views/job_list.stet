import icons { Icon }
import ../garage
import ../job_draft { JobDraft }
import ../jobs { Job }
import ../words
import ./job_dialog { JobDialog }

pub view JobList() {
  var editing: JobDraft? = none

  <section class="panel" tabindex="-1">
    <header>
      <h2>"The jobs"</h2>
      <button
        class="primary small"
        on.click={@editing = JobDraft { others: garage.sheet.jobs.all }}
      >
        <Icon name={icons.plus}/>"Add a job"
      </button>
    </header>
    if garage.sheet.jobs.all.is_empty() {
      <p class="aside">"Start with the one that's due most often, such as the oil."</p>
    } else {
      <ul>
        for job in garage.sheet.jobs.all {
          <li><JobButton job={job} on.click={@editing = JobDraft.of(job, garage.sheet.jobs)}/></li>
        }
      </ul>
    }
    if @editing is some(draft) { <JobDialog start={draft} on.close={@editing = none}/> }
  </section>
}

view JobButton(job: Job, ...button) {
  <button class="plain job" aria-label="Change {job.name}" ...>
    <span class="name">{job.name}</span>
    <span class="price">{words.price(job.price)}</span>
    <small>
      {words.all_limits(job.limits)}
      if garage.sheet.jobs.around(job) is some(large) { " · in {large.name}" }
    </small>
    <Icon name={icons.pencil}/>
  </button>
}
