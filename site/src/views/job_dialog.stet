// The form for adding or changing a job.
import widgets/dialog
import ../garage
import ../job_draft { Field, JobDraft, Mistake }
import ../limits { Meter }
import ../words

pub view JobDialog(start: JobDraft, on.close) {
  var draft = start
  var mistake: Mistake? = none

  live jobs = garage.sheet.jobs
  live title = if start.original is none { "Add a job" } else { "Change {start.name}" }
  live inside = start.original.map(job => @jobs.inside(job)) else []

  fn is_wrong(field: Field) -> Bool { @mistake is some(mistake) and mistake.field == field }

  fn point_out(found: Mistake) {
    @mistake = found
    Window.focus(id_of(found.field))
  }

  fn save() {
    garage.save_job(@draft) catch found { return point_out(found) }
    on.close()
  }

  fn remove() {
    garage.remove_job(start) catch found { return point_out(found) }
    on.close()
  }

  // A stray click outside doesn't close it, which would lose what has been typed.
  <dialog.AlertDialog role="dialog" aria-label={@title} on.close={on.close()}>
    <form on.submit={save()} on.input={@mistake = none}>
      <h2>{@title}</h2>
      <label>
        "Job name"
        <input
          id="job-name"
          maxlength="60"
          autocomplete="off"
          autofocus
          aria-invalid={is_wrong(:name)}
          value={edit @draft.name}
        />
      </label>
      <fieldset>
        <legend>"Due at whichever comes first. Leave blank any that don't apply."</legend>
        <div class="limits">
          for meter in Meter.all {
            <label>
              {meter.label}
              <input
                id={id_of(:limit(meter))}
                inputmode="numeric"
                autocomplete="off"
                aria-label={meter.label}
                aria-invalid={is_wrong(:limit(meter))}
                value={edit @draft.limits[Int(meter)]}
              />
              <InDays draft={@draft} meter={meter}/>
            </label>
          }
        </div>
      </fieldset>
      <label>
        "Price, for parts and labor"
        <span class="input">
          <span class="muted">"$"</span>
          <input
            id="job-price"
            inputmode="decimal"
            autocomplete="off"
            aria-label="Price"
            aria-invalid={is_wrong(:price)}
            value={edit @draft.price}
          />
        </span>
        if not @inside.is_empty() {
          <small>"This price also covers: {@inside.map(job => job.name).join(", ")}."</small>
        }
      </label>
      <label>
        "Included in"
        <select id="job-included-in" aria-label="Included in" value={edit @draft.included_in}>
          <option value="">"No larger job"</option>
          for job in start.others { <option value={job.id}>{job.name}</option> }
        </select>
        <small>"When the larger job is done, this one is done with it and isn't charged."</small>
      </label>
      if @mistake is some(mistake) { <p class="alert danger" role="alert">{mistake.advice}</p> }
      <footer>
        if start.original is not none and not start.is_outdated(@jobs) {
          <button type="button" class="ghost danger remove" on.click={remove()}>
            "Remove job"
          </button>
        }
        <button type="button" on.click={on.close()}>"Cancel"</button>
        <button class="primary">"Save job"</button>
      </footer>
    </form>
  </dialog.AlertDialog>
}

// What a limit comes to for this bus, as it's typed.
view InDays(draft: JobDraft, meter: Meter) {
  live usage = garage.sheet.bus.usage

  <small class="in-days">
    if draft.readable_limits() is some(limits) and limits.days_on(meter, @usage) is some(days) {
      if days == 0 {
        <strong class="danger">"Under a day"</strong>
      } else if limits.first_meter(@usage) == some(meter) {
        <strong>"{words.days(days)}, first"</strong>
      } else {
        {words.days(days)}
      }
    }
  </small>
}

fn id_of(field: Field) -> Literal {
  match field {
    :name => "job-name"
    :limit(:miles) => "job-miles"
    :limit(:hours) => "job-hours"
    :limit(:months) => "job-months"
    :price => "job-price"
    :included_in => "job-included-in"
  }
}
