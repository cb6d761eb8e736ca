// A button may scroll the page, or give way to something else. Stet then keeps the rest of a double
// press off other buttons, but not off the sliders or the picture. This keeps it off everything.
import browser
import ./rules/vector { Vector }

const double_press_time = 500ms

// How far the second press may be from the first, in pixels across and down.
const reach = 32.0

type Click { button: Element, spot: Vector }

var recent_click: Click? = none

// This is settled as a pointer goes down, so it lasts however long that's held.
var is_stray = false

// These listeners hear each event before the rest of the page does.
pub fn guard() {
  window.on_pointerdown(event => {
    @is_stray = @recent_click is some(click) and click.is_near(event) and click.has_gone()
    if @is_stray { event.stop_propagation() }
  }, capture: true)

  window.on_touchstart(event => if @is_stray { drop(event) }, capture: true, passive: false)
  window.on_mousedown(event => if @is_stray { drop(event) }, capture: true)
  window.on_click(event => {
    // A click that comes from the keyboard has no count.
    if event.detail == 0 { return }
    if @is_stray { return drop(event) }

    // A dialog's backdrop is a button too, since a press on it shuts the help.
    button = event.target?.as<Element>()?.closest("button, dialog") else return
    remember(Click { button, spot: spot_of(event) })
  }, capture: true)
}

fn drop(event: Event) {
  event.prevent_default()
  event.stop_propagation()
}

action remember(click: Click) {
  restart if running

  @recent_click = click
  await sleep(double_press_time)
  @recent_click = none
}

fn spot_of(event: MouseEvent) -> Vector { Vector(event.client_x, event.client_y) }

fn Click.is_near(self, event: MouseEvent) -> Bool {
  slip = spot_of(event) - @spot
  max(slip.x.abs(), slip.y.abs()) <= reach
}

// Quick presses all count on a button that stays put, and on its neighbors.
fn Click.has_gone(self) -> Bool {
  not @button.contains(document.element_from_point(@spot.x, @spot.y))
}
