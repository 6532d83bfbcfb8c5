import ../pointer

// A number field that takes effect when it's left, or at Enter. Text that it can't accept stays
// there to be corrected, with advice and a reminder of the figure that's still in use.
pub view Setting(
  label: Str,
  unit: Str,
  current: Text,
  advice: Str,
  accepts: fn(Text) -> Bool,
  on.enter: Text,
) {
  var typed: Text? = none
  var is_refused = false

  // An Undo or another bus replaces what was typed.
  task forget_typing {
    restart on current

    (@typed, @is_refused) = (none, false)
  }

  // Advice that waited for the field to be left would move whatever was being clicked.
  fn judge(text: Str) { (@typed, @is_refused) = (text, not accepts(text)) }

  action finish(text: Text) {
    queue if running

    judge(text)
    if @is_refused { return }
    await pointer.wait_for_release()
    @typed = none
    await on.enter(text)
  }

  <label>
    {label}
    <span class="input">
      <input
        inputmode="decimal"
        autocomplete="off"
        aria-label={label}
        aria-invalid={@is_refused}
        value={@typed else current}
        on.input={judge(value)}
        on.change={finish(value)}
      />
      <span class="on-paper">{current}</span>
      <span class="muted">{unit}</span>
    </span>
    if @is_refused {
      <small class="danger" role="alert">"{advice} The plan still uses {current}."</small>
    }
  </label>
}
