// A number field that takes effect when it's left, or at Enter. Text that it can't accept stays
// there to be corrected, with advice and a reminder of the figure that's still in use.
pub view Setting(
  label: Str,
  unit: Str,
  current: Text,
  advice: Str,
  accepts: fn(Text) -> Bool,
  on.enter: Text,
) {
  var refused: Text? = none

  // An Undo or another bus replaces what was refused.
  task forget_refusal {
    restart on current

    @refused = none
  }

  fn finish(typed: Str) {
    if accepts(typed) {
      @refused = none
      on.enter(typed)
    } else {
      @refused = typed
    }
  }

  <label>
    {label}
    <span class="input">
      <input
        inputmode="decimal"
        autocomplete="off"
        aria-label={label}
        aria-invalid={@refused is not none}
        value={@refused else current}
        on.change={finish(value)}
      />
      <span class="on-paper">{current}</span>
      <span class="muted">{unit}</span>
    </span>
    if @refused is not none {
      <small class="danger" role="alert">"{advice} The plan still uses {current}."</small>
    }
  </label>
}
