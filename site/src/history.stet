// Makes a change to a sheet, or takes one back, on the day that the computer says it is. Each call
// is given the sheet as it's `saved`, and returns the one to save, or none if nothing has changed.
import time { Date }
import extra/undo
import ./passing_days { up_to_date }
import ./sheet { Sheet }
import ./undoing { Spell, brought_back }
import ./wrong_clock { is_clock_behind }

// Sheets on one timeline have the same past, so Undo may carry visits from one to another. A new
// timeline begins with another bus, and with a fresh start while the clock is behind.
type Timeline = Int

data Step { sheet: Sheet, timeline: Timeline }

// `timeline` is that of the sheet that's saved.
pub type History {
  steps: undo.History<Step>,
  timeline: Timeline = 0,
  spells: Map<Timeline, List<Spell>> = Map(),
}

pub fn History.new() -> History { History { steps: undo.History<Step>.new(max_steps: 100) } }

pub fn History.can_undo(self) -> Bool { @steps.can_undo() }

pub fn History.can_redo(self) -> Bool { @steps.can_redo() }

pub fn History.forget_steps(edit self) { @steps.clear() }

// Brings the sheet up to date. If days have passed, it notes the use that has stood through them.
pub fn History.pass_days(edit self, saved: Sheet, today: Date) -> Sheet {
  sheet = up_to_date(saved, today)
  if sheet != saved {
    @spells.get_or_insert(@timeline, []).push(Spell { usage: sheet.bus.usage, until: today })
  }

  sheet
}

// It's one step that can be undone. If it fails, there's no step.
pub fn History.change<E>(
  edit self,
  saved: Sheet,
  today: Date,
  make_change: fn(edit Sheet) fails E,
) -> Sheet? fails E {
  before = @pass_days(saved, today)
  var next = copy before
  make_change(edit next)

  // Another tab would take a sheet that has only been brought up to date for a change.
  if next == before { return none }

  is_earlier_start = is_clock_behind(before, today) and not is_clock_behind(next, today)
  @steps.record(Step { sheet: before, timeline: @timeline })
  if is_earlier_start { @timeline += 1 }
  up_to_date(next, today)
}

// Puts another bus in this one's place, unless it's the very same.
pub fn History.replace(edit self, saved: Sheet, today: Date, other: Sheet) -> Sheet? {
  if up_to_date(other, today) == up_to_date(saved, today) { return none }
  next = @change(saved, today, it => it = other)
  @timeline += 1
  next
}

pub fn History.undo(edit self, saved: Sheet, today: Date) -> Sheet? {
  var step = Step { sheet: @pass_days(saved, today), timeline: @timeline }
  if @steps.undo(edit step) { @bring_back(step, saved, today) } else { none }
}

pub fn History.redo(edit self, saved: Sheet, today: Date) -> Sheet? {
  var step = Step { sheet: @pass_days(saved, today), timeline: @timeline }
  if @steps.redo(edit step) { @bring_back(step, saved, today) } else { none }
}

fn History.bring_back(edit self, take step: Step, saved: Sheet, today: Date) -> Sheet {
  shares_past = step.timeline == @timeline
  @timeline = step.timeline
  brought_back(step.sheet, saved, today, shares_past, @spells.get(@timeline) else [])
}
