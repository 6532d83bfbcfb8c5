// Whether the page is being drawn for paper, which can't be paged through.
import browser

pub var is_printing = false

task follow_browser {
  window.on_beforeprint(_ => @is_printing = true)
  window.on_afterprint(_ => @is_printing = false)

  // If a script started the printing, such as a bookmark's, the page would be drawn only when that
  // was over. But it's always drawn before a listener runs.
  window.on_beforeprint(_ => {})
}

// The page can't be drawn, or hear the browser, until this call of `print` returns.
pub action print() {
  skip if running

  @is_printing = true
  await next_draw()
  window.print()

  // A browser that has nothing to print with may never say that it has finished.
  await next_draw()
  @is_printing = false
}
