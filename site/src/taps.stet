// A browser makes no click of a tap while another finger is down, and one is usually on the anchor.
// So every button that's clicked is this file's Button, which hears those taps too.
import browser

// Whether the touch that's under way has had more than one finger in it.
var is_crowded = false

pub fn watch_fingers() {
  document.on_touchstart(event => @is_crowded = event.touches.size > 1)

  // The browser has taken the fingers over, to scroll or zoom.
  document.on_pointercancel(_ => @is_crowded = false)
}

pub view Button(on.press, children: view(), ...button) {
  fn hear_taps(button: HTMLElement) {
    button.on_touchend(event => {
      if not @is_crowded or not event.changed_touches.any(it => is_over(it, button)) { return }

      // A browser that did send a click would press the button twice.
      if event.cancelable { event.prevent_default() }
      on.press()
    })
  }

  <button on.click={on.press()} on.mount={hear_taps(element)} ...>children()</button>
}

fn is_over(touch: Touch, button: HTMLElement) -> Bool {
  button.contains(document.element_from_point(touch.client_x, touch.client_y))
}
