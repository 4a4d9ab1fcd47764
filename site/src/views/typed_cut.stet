// A price cut that's typed counts as soon as anything else is pressed. That takes two helpers, and
// the second is needed only because of the first.
import browser

// The id of the field that a cut is typed in.
pub const cut_field = "cut"

// A cut is entered as its field is left, but a drag or a finger doesn't take the focus, and may
// swap this deal for another. So the field is left before anything else hears of the press.
pub helper enter_cut_at_a_press() {
  task listen {
    document.on_pointerdown(press => leave_cut(press.target), capture: true)
  }
}

fn leave_cut(pressed: EventTarget?) {
  field = document.active_element?.as<HTMLElement>() else return
  if field.id == cut_field and pressed?.as<Element>()?.id != cut_field { field.blur() }
}

// That can bring up the what-if's bar in the middle of a press, and a finger clicks whatever is
// under it as it lifts. So the bar ignores a tap until one has begun on it.
pub helper tap_guard() {
  var was_pressed = false

  pub fn note_press() { @was_pressed = true }

  pub fn is_meant(click: PointerEvent) -> Bool { @was_pressed or not (click.touch or click.pen) }
}
