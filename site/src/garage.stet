// The page's state, which is one sheet that's saved in the browser.
import storage
import extra/undo
import ./entry { BusField }
import ./examples { Example }
import ./plan { plan_for }
import ./sheet { Sheet }

var history = undo.History<Sheet>.new(max_steps: 100)

// An Undo from before another tab's change would erase that tab's work.
live store = storage.slot("garage-sheet", Example.city.sheet(), on.outside_change: @history.clear())

pub live sheet = @store.value
pub live outcome = plan_for(@sheet)
pub live can_undo = @history.can_undo()
pub live can_redo = @history.can_redo()

// Saves a change as one step that can be undone. If it fails, nothing changes.
fn change<E>(make_change: fn(edit Sheet) fails E) fails E {
  @store.read_again()
  var next = copy @sheet
  @history.change(edit next, make_change)
  @store.set(next)
}

pub fn undo() {
  var next = copy @sheet
  if @history.undo(edit next) { @store.set(next) }
}

pub fn redo() {
  var next = copy @sheet
  if @history.redo(edit next) { @store.set(next) }
}

pub fn rename_bus(name: Str) { change(it => it.bus.name = name.trim()) }

pub fn enter(field: BusField, typed: Str) {
  change(it => if field.entered(it.bus, typed) is some(bus) { it.bus = bus })
}
