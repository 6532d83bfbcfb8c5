// A field is left as the button of a click goes down. If its figure took effect then, the new plan
// would move the control away before the button came up. So the figure waits for that, which is
// after the browser has settled what's being clicked, and before it sends the click.
import browser

var is_pressed = false

// Returns at once unless a click or a tap is under way.
pub fn wait_for_release() { await until not @is_pressed }

// A tap sends its mouse events after its pointer events, and a disabled button sends only pointer
// events, so both kinds are followed.
task follow_presses {
  window.on_pointerdown(event => press(event), capture: true)
  window.on_mousedown(event => press(event), capture: true)
  window.on_pointerup(_ => @is_pressed = false, capture: true)
  window.on_mouseup(_ => @is_pressed = false, capture: true)
  window.on_touchend(event => lift_finger(event), capture: true, passive: false)

  // These take over from a press, whose end may then never be heard.
  window.on_pointercancel(_ => @is_pressed = false, capture: true)
  window.on_contextmenu(_ => @is_pressed = false, capture: true)

  // What a key does has to come after the figure. A held Shift repeats during a click.
  window.on_keydown(event => if not event.repeat { @is_pressed = false }, capture: true)
}

// A select opens as it's pressed, and its list takes the release.
fn press(event: MouseEvent) {
  @is_pressed = event.button == 0 and event.target?.as<HTMLSelectElement>() is none
}

// A tap on a disabled button leaves the field with no event to wait for. The figure may enable that
// button, so the tap is carried out here. The end of a scroll isn't `cancelable`.
fn lift_finger(event: TouchEvent) {
  button = event.target?.as<Element>()?.closest("button:disabled") else return
  if not event.cancelable { return }
  event.prevent_default()
  leave_field_and_click(button)
}

action leave_field_and_click(button: HTMLButtonElement) {
  skip if running

  document.active_element?.blur()
  await next_draw()
  await button.click()
}
