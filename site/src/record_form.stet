// The state of the service record's form, which is only saved onto the bus that it was opened on.
import ./calendar
import ./garage
import ./passing_days { is_unchanged, known_record }
import ./record_draft { RecordDraft, outdated }
import ./sheet { Sheet }

// What the form was opened with, while it's open.
pub var opened: RecordDraft? = none

// The sheet that it was opened on, until another tab changes that.
var opened_on: Sheet? = none

pub fn open() {
  newest = garage.read_up_to_date()
  @opened = RecordDraft.of(known_record(newest, calendar.today), newest.jobs, calendar.today)
  @opened_on = garage.sheet
}

pub fn close() { (@opened, @opened_on) = (none, none) }

// The form stays outdated even if the other tab then undoes its change.
pub fn hear_other_tab() {
  if is_outdated() { @opened_on = none }
}

fn is_outdated() -> Bool {
  before = @opened_on else return true
  not is_unchanged(before, garage.sheet)
}

pub fn save(draft: RecordDraft) {
  garage.read_again()
  if is_outdated() { fail outdated }
  garage.save_record(draft)
}
