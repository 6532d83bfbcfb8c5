// The form for a working bus's service record.
import widgets/dialog
import ../calendar
import ../record_draft { Mistake, Part, RecordDraft, Row, outdated }
import ../record_form

// It's drawn apart from its button, which goes if another tab leaves the bus with no ladder.
pub view RecordForm() {
  if record_form.opened is some(draft) {
    <RecordDialog start={draft} on.close={record_form.close()}/>
  }
}

view RecordDialog(start: RecordDraft, on.close) {
  var draft = start
  var mistake: Mistake? = none

  // Readings that were left here overnight would be taken for the new day's.
  task blank_old_readings {
    loop {
      day = calendar.today
      await until calendar.today != day
      @draft.today = Row {}
    }
  }

  fn save() {
    record_form.save(@draft) catch found {
      @mistake = found
      return Window.focus(found.field_id)
    }

    on.close()
  }

  // A stray click outside doesn't close it, which would lose what has been typed.
  <dialog.AlertDialog
    class="record"
    role="dialog"
    aria-label="The service record"
    on.close={on.close()}
  >
    <form on.submit={save()} on.input={@mistake = none}>
      <h2>"The service record"</h2>
      <p class="aside">
        "Leave blank whatever you don't know. Without readings, a job's miles and hours are worked "
        "out from the daily use. A job with no record is due today."
      </p>
      <Line row={edit @draft.today} mistake={@mistake}/>
      for i in 0..@draft.rows.size { <Line row={edit @draft.rows[i]} mistake={@mistake}/> }
      if @mistake == some(outdated) {
        <p class="alert danger" role="alert" id={outdated.field_id} tabindex="-1">
          {outdated.advice}
        </p>
      }
      <footer>
        <button type="button" on.click={on.close()}>"Cancel"</button>
        <button class="primary">"Save the record"</button>
      </footer>
    </form>
  </dialog.AlertDialog>
}

// Its advice is beside it, since the form may be much longer than the screen.
view Line(edit row: Row, mistake: Mistake?) {
  fn is_wrong(part: Part) -> Bool { mistake?.field_id == some(@row.field_id(part)) }

  <fieldset>
    <legend>{@row.job?.name else "Today"}</legend>
    <div class="readings">
      if @row.job is not none {
        <label class="when">
          "Last date"
          <input
            type="date"
            id={@row.field_id(:date)}
            aria-label={@row.label(:date)}
            aria-invalid={is_wrong(:date)}
            value={edit @row.date}
          />
        </label>
      }
      <label class="miles">
        "Odometer"
        <ReadingField row={@row} part={:miles} is_wrong={is_wrong(:miles)} text={edit @row.miles}/>
      </label>
      <label>
        "Engine hours"
        <ReadingField row={@row} part={:hours} is_wrong={is_wrong(:hours)} text={edit @row.hours}/>
      </label>
    </div>
    if mistake is some(found) and Part.all.any(part => is_wrong(part)) {
      <p class="alert danger" role="alert">{found.advice}</p>
    }
  </fieldset>
}

view ReadingField(row: Row, part: Part, is_wrong: Bool, edit text: Text) {
  <input
    id={row.field_id(part)}
    inputmode="numeric"
    autocomplete="off"
    aria-label={row.label(part)}
    aria-invalid={is_wrong}
    value={edit @text}
  />
}
