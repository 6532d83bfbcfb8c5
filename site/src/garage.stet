// The page's state, which is one sheet that's saved in the browser. Another tab may have saved a
// change that this one hasn't heard of yet, so whatever acts on the sheet reads it again first.
import browser
import json
import storage
import time { Date }
import widgets/toasts
import ./calendar
import ./examples { Example, is_ready_made }
import ./history { History }
import ./job_draft { JobDraft }
import ./ladder { Interval }
import ./logbook { Logbook }
import ./passing_days { up_to_date }
import ./plan { plan_for }
import ./record_draft { RecordDraft }
import ./record_form
import ./sheet { Sheet }
import ./starting { join_on, start_from_date, start_from_logbook, start_from_record }
import ./typed_numbers { BusField }
import ./words
import ./wrong_clock { has_change_to_start }

var history = History()

live store = storage.slot("garage-sheet", Example.city.sheet(), on.outside_change: hear_other_tab())

pub live sheet = @store.value
pub live outcome = plan_for(@sheet)
pub live is_unreadable = @store.is_unreadable
pub live can_undo = @history.can_undo()
pub live can_redo = @history.can_redo()

// An Undo from before another tab's change would erase that tab's work.
fn hear_other_tab() {
  offer_undo.stop()
  @history.forget_steps()
  record_form.hear_other_tab()
}

// A change that was made while the clock was behind takes effect when its dates are first shown.
// That's saved, or it would take effect again each day, and its visits would never be counted.
task start_change {
  run while has_change_to_start(@sheet, calendar.today)

  read_again()
  @store.set(@history.pass_days(@sheet, calendar.today))
}

// The offer is withdrawn at the next change, since it would then undo that one.
action offer_undo(news: Text) {
  restart if running

  if await toasts.show_with_button(news, "Undo that") { undo() }
}

pub fn read_again() { @store.read_again() }

pub fn read_up_to_date() -> Sheet {
  read_again()
  up_to_date(@sheet, calendar.today)
}

fn save(next: Sheet) {
  @store.set(next)
  offer_undo.stop()
}

// Saves a change as one step that can be undone. If it fails, nothing changes.
fn change<E>(make_change: fn(edit Sheet) fails E) fails E {
  read_again()
  if @history.change(@sheet, calendar.today, make_change) is some(next) { save(next) }
}

pub fn undo() {
  read_again()
  if @history.undo(@sheet, calendar.today) is some(next) { save(next) }
}

pub fn redo() {
  read_again()
  if @history.redo(@sheet, calendar.today) is some(next) { save(next) }
}

pub fn rename_bus(name: Str) { change(it => it.bus.name = name.trim()) }

pub fn enter(field: BusField, typed: Str) {
  change(it => if field.entered(it.bus, typed) is some(bus) { it.bus = bus })
}

pub fn save_job(draft: JobDraft) { change(it => draft.save_to(edit it.jobs)) }

pub fn remove_job(draft: JobDraft) {
  change(it => draft.remove_from(edit it.jobs))
  offer_undo("Removed {draft.name}.")
}

// With none, the plan follows whichever base is cheapest.
pub fn choose_base(base: Interval?) { change(it => it.base = base) }

pub fn prefer_weeks(is_preferred: Bool) {
  change(it => (it.prefers_weeks, it.base) = (is_preferred, none))
}

pub fn start_on(date: Date?) {
  change(it => if it.start != date { start_from_date(edit it, date, calendar.today) })
}

pub fn save_record(draft: RecordDraft) {
  change(it => start_from_record(edit it, draft.to_record(it.jobs, it.bus.usage, calendar.today)))
}

pub fn catch_up() { change(it => start_from_logbook(edit it, calendar.today)) }

// With none, it's the cheapest day. Returns false if the day isn't allowed.
pub fn choose_first_visit(date: Date?) -> Bool {
  change(it => join_on(edit it, date)) catch _ { return false }
  true
}

// The mechanic says that the bus has had all of this plan's visits since the start.
pub fn vouch_for_plan() { change(it => it.logbook = Logbook {}) }

// It has any change from another tab, even one that this tab hasn't heard of yet.
pub fn save_file() {
  read_again()
  Files.download(File([json.encode(@sheet)], "{words.file_stem(@sheet.bus.name)}.json"))
}

// Whether anything that the mechanic has entered would go if `next` took this sheet's place.
pub fn would_lose_work(next: Sheet) -> Bool {
  newest = read_up_to_date()
  not is_ready_made(newest) and newest != up_to_date(next, calendar.today)
}

pub fn replace_sheet(next: Sheet, news: Str) {
  read_again()

  // With no change there's no step, and the offer would take back an earlier one.
  save(@history.replace(@sheet, calendar.today, next) else return)
  offer_undo(news)
}
