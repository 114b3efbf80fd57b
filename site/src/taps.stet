// A browser makes a click of a tap only if that finger is alone on the screen, and a player keeps
// one on the boom. So this presses the page's controls for the other taps.
import browser

import ./rules/geometry { Point, point }

const controls = "button, label"

// A finger that strays this many pixels from where it landed is swiping.
const swipe_distance = 15.0

data Tap { control: Element, landed: Point }

// The fingers that are on a control and haven't strayed, by their ids.
var taps = Map<Int, Tap>()

// Whether another finger has joined the first since the screen was last clear.
var has_company = false

fn place(event: browser.PointerEvent) -> Point { point(event.client_x, event.client_y) }

fn land(event: browser.PointerEvent) {
  if event.pointer_type != "touch" { return }
  @has_company = not event.is_primary
  control = event.target?.as<Element>()?.closest(controls) else return
  @taps[event.pointer_id] = Tap { control, landed: place(event) }
}

fn move(event: browser.PointerEvent) {
  tap = @taps.get(event.pointer_id) else return
  if (place(event) - tap.landed).length() > swipe_distance { @taps.swap_remove(event.pointer_id) }
}

fn lift(event: browser.PointerEvent) {
  tap = @taps.swap_remove(event.pointer_id) else return
  if not @has_company { return }

  // The control may have gone while the finger was on it.
  index = document.query_selector_all(controls).find_where(it => it.is_same_node(tap.control))
  Window.click_match(controls, index else return)
}

// These capture, because a dialog keeps its events from the page.
pub fn listen() {
  document.on_pointerdown(event => land(event), capture: true)
  document.on_pointermove(event => move(event), capture: true)
  document.on_pointerup(event => lift(event), capture: true)
  document.on_pointercancel(event => { @taps.swap_remove(event.pointer_id) }, capture: true)

  // If some browser does make a click of such a tap, it mustn't count twice.
  document.on_touchend(
    event => if @has_company and event.cancelable { event.prevent_default() },
    capture: true,
  )
}
