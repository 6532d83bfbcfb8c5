// The page's state, which is one sheet that's saved in the browser.
import browser
import json
import storage
import time { Date }
import extra/undo
import widgets/toasts
import ./calendar
import ./draft { Draft }
import ./entry { BusField }
import ./examples { Example, is_ready_made }
import ./ladder { Interval }
import ./logbook { Logbook }
import ./passing_days { is_unchanged, known_record, up_to_date }
import ./plan { plan_for }
import ./record_draft { RecordDraft, outdated }
import ./sheet { Sheet }
import ./starting { join_on, start_from_date, start_from_logbook, start_from_record }
import ./undoing { Spell, brought_back }
import ./words
import ./wrong_clock { has_change_to_start, is_clock_behind }

// `bus_number` goes up at each New bus or Open, so that Undo can't give one bus another's visits.
// So it does at a fresh start from an earlier day, since the two have different pasts.
data Step { sheet: Sheet, bus_number: Int }

var history = undo.History<Step>.new(max_steps: 100)
var bus_number = 0

// Each bus's, by its number, for as long as Undo could need them.
var spells = Map<Int, List<Spell>>()

// The sheet that the record's form was opened on, until another tab changes it.
var form_sheet: Sheet? = none

live store = storage.slot("garage-sheet", Example.city.sheet(), on.outside_change: hear_other_tab())

pub live sheet = @store.value
pub live outcome = plan_for(@sheet)
pub live is_unreadable = @store.is_unreadable
pub live can_undo = @history.can_undo()
pub live can_redo = @history.can_redo()

// An Undo from before another tab's change would erase that tab's work.
fn hear_other_tab() {
  offer_undo.stop()
  @history.clear()
  if is_form_outdated() { @form_sheet = none }
}

fn is_form_outdated() -> Bool {
  opened = @form_sheet else return true
  not is_unchanged(opened, @sheet)
}

// A change that was made while the clock was behind takes effect when its dates are first shown.
// That's saved, or it would take effect again each day, and its visits would never be counted.
task start_change {
  run while has_change_to_start(@sheet, calendar.today)

  @store.set(newest_step().sheet)
}

// The offer is withdrawn at the next change, since it would then undo that one.
action offer_undo(news: Text) {
  restart if running

  if await toasts.show_with_button(news, "Undo that") { undo() }
}

// Another tab may have saved a change that this one hasn't heard of yet.
fn newest_sheet() -> Sheet {
  @store.read_again()
  up_to_date(@sheet, calendar.today)
}

fn newest_step() -> Step {
  newest = newest_sheet()
  if newest != @sheet {
    spell = Spell { usage: newest.bus.usage, until: calendar.today }
    @spells.get_or_insert(@bus_number, []).push(spell)
  }

  Step { sheet: newest, bus_number: @bus_number }
}

fn save(next: Sheet) {
  @store.set(next)
  offer_undo.stop()
}

// Saves a change as one step that can be undone. If it fails, nothing changes.
fn change<E>(make_change: fn(edit Sheet) fails E) fails E {
  before = newest_step()
  var next = copy before
  @history.change(edit next, it => make_change(edit it.sheet))

  // Another tab would take a sheet that has only been brought up to date for a change.
  if next == before { return }
  save(up_to_date(next.sheet, calendar.today))
  was_behind = is_clock_behind(before.sheet, calendar.today)
  if was_behind and not is_clock_behind(next.sheet, calendar.today) { @bus_number += 1 }
}

fn bring_back(step: Step) {
  save(
    brought_back(
      step.sheet,
      @sheet,
      calendar.today,
      shares_past: step.bus_number == @bus_number,
      spells: @spells.get(step.bus_number) else [],
    )
  )

  @bus_number = step.bus_number
}

pub fn undo() {
  var next = newest_step()
  if @history.undo(edit next) { bring_back(next) }
}

pub fn redo() {
  var next = newest_step()
  if @history.redo(edit next) { bring_back(next) }
}

pub fn rename_bus(name: Str) { change(it => it.bus.name = name.trim()) }

pub fn enter(field: BusField, typed: Str) {
  change(it => if field.entered(it.bus, typed) is some(bus) { it.bus = bus })
}

pub fn save_job(draft: Draft) { change(it => draft.save_to(edit it.jobs)) }

pub fn remove_job(draft: Draft) {
  change(it => draft.remove_from(edit it.jobs))
  offer_undo("Removed {draft.name}.")
}

// With none, the plan follows whichever base is cheapest.
pub fn choose_base(base: Interval?) { change(it => it.base = base) }

pub fn prefer_weeks(is_preferred: Bool) {
  change(it => (it.prefers_weeks, it.base) = (is_preferred, none))
}

pub fn start_on(date: Date?) {
  change(it => if it.start != date { start_from_date(edit it, date, calendar.today) })
}

pub fn record_draft() -> RecordDraft {
  newest = newest_sheet()
  @form_sheet = @sheet
  RecordDraft.of(known_record(newest, calendar.today), newest.jobs, calendar.today)
}

pub fn save_record(draft: RecordDraft) {
  @store.read_again()
  if is_form_outdated() { fail outdated }
  change(it => start_from_record(edit it, draft.to_record(it.jobs, it.bus.usage, calendar.today)))
}

pub fn catch_up() { change(it => start_from_logbook(edit it, calendar.today)) }

// With none, it's the cheapest day. Returns false if the day isn't allowed.
pub fn choose_first_visit(date: Date?) -> Bool {
  change(it => join_on(edit it, date)) catch _ { return false }
  true
}

// The mechanic says that the bus has had all of this plan's visits since the start.
pub fn vouch_for_plan() { change(it => it.logbook = Logbook {}) }

// It has any change from another tab, even one that this tab hasn't heard of yet.
pub fn save_file() {
  @store.read_again()
  Files.download(File([json.encode(@sheet)], "{words.file_stem(@sheet.bus.name)}.json"))
}

// Whether anything that the mechanic has entered would go if `next` took this sheet's place.
pub fn would_lose_work(next: Sheet) -> Bool {
  newest = newest_sheet()
  not is_ready_made(newest) and newest != up_to_date(next, calendar.today)
}

pub fn replace_sheet(next: Sheet, news: Str) {
  // With no change there's no step, and Undo would take back an earlier one.
  if up_to_date(next, calendar.today) == newest_sheet() { return }
  change(it => it = next)
  @bus_number += 1
  offer_undo(news)
}
