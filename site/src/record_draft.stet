// The service record as it stands in its form, and what's wrong with it.
import time { Date }
import ./due { Reading, Readings }
import ./jobs { Job, Jobs }
import ./limits { Usage }
import ./record { Record }
import ./typed_numbers { read_whole }
import ./words

pub table Part | label: Str {
  date         | "last date"
  miles        | "odometer"
  hours        | "engine hours"
}

// One line of the form. The one that has no `job` is for today's readings.
pub data Row { job: Job? = none, date: Date? = none, miles: Text = "", hours: Text = "" }

// For example, "Oil's odometer".
pub fn Row.label(self, part: Part) -> Text {
  "{words.possessive(@job?.name else "Today")} {part.label}"
}

pub fn Row.field_id(self, part: Part) -> HtmlName {
  if @job is some(job) { "record-{job.id}-{part.name}" } else { "record-today-{part.name}" }
}

fn row_of(job: Job?, readings: Readings?) -> Row {
  Row {
    job,
    date: readings?.date,
    miles: readings?.miles.map(miles => miles.with_commas()) else "",
    hours: readings?.hours.map(hours => hours.with_commas()) else "",
  }
}

pub data RecordDraft { today: Row, rows: List<Row> }

// `record` is up to date, if there is one.
pub fn RecordDraft.of(record: Record?, jobs: Jobs, today: Date) -> RecordDraft {
  now = if record is some(known) and known.now.date == today { some(known.now) } else { none }
  RecordDraft {
    today: row_of(none, now),
    rows: jobs.all.map(job => row_of(job, record?.entry_for(job).for_form())),
  }
}

pub data Mistake { field_id: HtmlName, advice: Text }

// This one is about the whole form, so its id is that of its own advice.
pub const outdated = Mistake {
  field_id: "record-outdated",
  advice: "This bus has changed elsewhere, such as in another tab, since the form was opened. "
    + "Nothing has been saved. Cancel, and look again.",
}

fn Row.mistake(self, part: Part, fault: Str) -> Mistake {
  Mistake { field_id: @field_id(part), advice: "{@label(part)} {fault}" }
}

// `jobs` are the ones that the form was opened with.
pub fn RecordDraft.to_record(self, jobs: Jobs, usage: Usage, today: Date) -> Record {
  now = Readings { date: today, miles: @today.reading(:miles), hours: @today.reading(:hours) }
  Record(now, @rows.map(row => row.to_readings(@today, today)), jobs, usage)
}

// A reading that can't be read is never just dropped, since the job could then run past its limit.
fn Row.reading(self, part: Part) -> Reading? {
  typed = if part == :miles { @miles } else { @hours }
  if typed.is_blank() { return none }
  if read_whole(typed) is some(number) and number >= 0 { return Reading(number) }
  fail @mistake(part, "has to be a whole number, 0 or more.")
}

fn Row.to_readings(self, now: Row, today: Date) -> Readings? {
  if @date is some(date) and date > today { fail @mistake(:date, "can't be in the future.") }
  for part in [Part.miles, Part.hours] {
    then = @reading(part) else continue
    if @date is none {
      fail @mistake(:date, "is needed, since the job has a reading.")
    }

    reading =
      now.reading(part) else fail now.mistake(part, "can't be blank, since {@label(part)} isn't.")
    if reading < then {
      fail @mistake(part, "can't be more than today's, which is {reading.with_commas()}.")
    }
  }

  Readings { date: try @date, miles: @reading(:miles), hours: @reading(:hours) }
}
