// A slider that a finger can scroll past. The browser's own jumps to a finger as soon as it lands,
// before anyone can tell whether it has come to tap, to slide or to scroll.
import browser

// By the time a finger has gone this many pixels, the browser has chosen whether to scroll.
const leeway = 16.0

// A page that scrolled within this many milliseconds may still be gliding.
const glide_gap = 100.0

// `wanted` is where the browser would have put the thumb.
type Finger = away | undecided(landing: PointerEvent, wanted: Int?) | sliding | scrolling

pub view Slider(setting: Int, on.slide: Int, ...input) {
  var finger = Finger.away
  var last_scroll = 0.0

  fn hear(wanted: Int) {
    match @finger {
      :away | :sliding => on.slide(wanted)
      :undecided(landing, _) => @finger = :undecided(landing, wanted)
      :scrolling => {}
    }
  }

  fn decide(event: PointerEvent, is_lifted: Bool) {
    :undecided(landing, wanted) = @finger else return
    across = (event.client_x - landing.client_x).abs()
    down = (event.client_y - landing.client_y).abs()
    is_meant = if is_lifted { down < max(across, leeway) } else { across >= down + leeway }
    if not is_meant { return }
    @finger = :sliding
    if wanted is some(spot) { on.slide(spot) }
  }

  // A finger that stops a gliding page can't be canceled, and one that joins a scroll is no
  // pointer.
  fn land(touch: TouchEvent) {
    stops_glide = not touch.cancelable and touch.time_stamp - @last_scroll < glide_gap
    if stops_glide or @finger is :away { @finger = :scrolling }
  }

  <input
    type="range"
    value={setting}
    on.input={hear(value)}
    on.pointerdown={@finger = if event.touch { :undecided(event, none) } else { :away }}
    on.pointermove={decide(event, false)}
    on.pointerup={decide(event, true)}
    on.pointercancel={@finger = :scrolling}
    on.touchend={@finger = :away}
    on.touchcancel={@finger = :away}
    on.mount={
      element.on_touchstart(touch => land(touch), passive: false)
      document.on_scroll(scroll => @last_scroll = scroll.time_stamp)
    }
    ...
  />
}
