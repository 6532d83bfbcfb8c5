// The page's state, which is one sheet that's saved in the browser.
import storage
import ./examples { Example }
import ./plan { plan_for }

live store = storage.slot("garage-sheet", Example.city.sheet())

pub live sheet = @store.value
pub live outcome = plan_for(@sheet)
