// A double click or a double tap on a button that then goes away counts as one press. Its second
// half is stopped on its way down from the window, so no handler has to look out for it. Stet's own
// guard keeps it from another button, but not from the pond.
import browser

// A second half comes within this time of the click, and within this many pixels.
const longest_gap = 500ms
const farthest_slip = 32.0

// What was clicked is a button, or a panel, which a click outside closes.
data Click { clicked: Element, x: F64, y: F64 }

var recent_click: Click? = none
var ignored_pointer: Int? = none

// This is a timer, so that a press that had to wait for a busy page is still in time.
action remember(made: Click) {
  restart if running

  @recent_click = made
  await sleep(longest_gap)
  @recent_click = none
}

fn is_second_half(event: MouseEvent) -> Bool {
  first = @recent_click else return false
  (event.client_x - first.x).hypot(event.client_y - first.y) <= farthest_slip
    and not first.clicked.contains(document.element_from_point(first.x, first.y))
}

fn stop(event: Event) {
  event.prevent_default()
  event.stop_immediate_propagation()
}

fn press(event: browser.PointerEvent) {
  @ignored_pointer = if is_second_half(event) { some(event.pointer_id) } else { none }
  if @ignored_pointer is not none { stop(event) }
}

// A slider follows a finger by its touch events.
fn touch(event: TouchEvent) {
  if @ignored_pointer is not none { stop(event) }
}

fn release(event: browser.PointerEvent) {
  if @ignored_pointer == event.pointer_id { stop(event) }
}

// A click with no count is a key's. On a busy page, both touches can come before either's click.
fn click(event: MouseEvent) {
  if event.detail == 0 { return }
  if @ignored_pointer is not none or is_second_half(event) { return stop(event) }
  clicked = event.target_element?.closest("button, dialog") else return
  remember(Click { clicked, x: event.client_x, y: event.client_y })
}

pub fn ignore_second_halves() {
  window.on_pointerdown(event => press(event), capture: true)
  window.on_touchstart(event => touch(event), capture: true, passive: false)
  window.on_pointerup(event => release(event), capture: true)
  window.on_click(event => click(event), capture: true)
}
