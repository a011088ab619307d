// Drops the rest of a double click or tap whose first half closed a dialog or a menu. Stet drops
// only the second click, and a slider or a lens acts before that, as it's pressed.
import browser
import page

// A press is a repeat if it's within this time and this many pixels of the click.
const longest_gap = 500ms
const widest_slip = 24.0

data Click { x: F64, y: F64 }

// The last click, if it came while a dialog or a menu was open.
var last_click: Click? = none
var is_repeat = false

fn is_covered() -> Bool { page.rect("dialog, [role=menu]") is not none }

fn closing_click() -> Click? {
  if is_covered() { none } else { @last_click }
}

// The time that it takes to close the report doesn't count.
action await_repeat() {
  restart if running

  await next_draw()
  await sleep(longest_gap)
}

fn drop(event: MouseEvent) {
  event.prevent_default()
  event.stop_propagation()
}

// This event has no count of clicks, so it's judged by its time and place.
fn hear_pointer(press: MouseEvent) {
  @is_repeat = closing_click() is some(click)
    and await_repeat.running
    and (press.client_x - click.x).hypot(press.client_y - click.y) <= widest_slip
  if @is_repeat { press.stop_propagation() }
}

// A system can be set to count slower double clicks too.
fn hear_button(press: MouseEvent) {
  if press.detail > 1 and closing_click() is not none { @is_repeat = true }
  if @is_repeat { drop(press) }
}

// A key's click has a count of 0.
fn hear_click(click: MouseEvent) {
  if @is_repeat and click.detail > 0 { return drop(click) }
  @last_click = if is_covered() { Click { x: click.client_x, y: click.client_y } } else { none }
  await_repeat()
}

// It hears each press before anything inside the element does.
pub fn watch(element: HTMLElement) {
  element.on_pointerdown(event => hear_pointer(event), capture: true)
  element.on_mousedown(event => hear_button(event), capture: true)
  element.on_click(event => hear_click(event), capture: true)
}
