// A slider that a finger can scroll past. The browser's own jumps to a finger as soon as it lands,
// before anyone can tell whether it has come to tap, to slide or to scroll.
import browser

// By the time a finger has gone this many pixels, the browser has chosen whether to scroll.
const leeway = 16.0

// A page that scrolled within this many milliseconds may still be gliding.
const glide_gap = 100.0

// `wanted` is where the browser would have put the thumb.
type Finger = away | undecided(wanted: Int?) | sliding | scrolling

pub view Slider(setting: Int, on.slide: Int, ...input) {
  var finger = Finger.away
  var last_scroll = 0.0

  // Where the pointer came down, until it's lifted or the browser takes it to scroll.
  var landing: PointerEvent? = none

  fn hear(wanted: Int) {
    match @finger {
      :away | :sliding => on.slide(wanted)
      :undecided(_) => @finger = :undecided(wanted)
      :scrolling => {}
    }
  }

  fn decide(event: PointerEvent, is_lifted: Bool) {
    (:undecided(wanted), some(start)) = (@finger, @landing) else return
    across = (event.client_x - start.client_x).abs()
    down = (event.client_y - start.client_y).abs()
    is_meant = if is_lifted { down < max(across, leeway) } else { across >= down + leeway }
    if not is_meant { return }
    @finger = :sliding
    if wanted is some(spot) { on.slide(spot) }
  }

  // The touch that stops a gliding page can't be canceled. One that joins a scroll has no landing.
  fn land(touch: TouchEvent) {
    stops_glide = not touch.cancelable and touch.time_stamp - @last_scroll < glide_gap
    @finger = if stops_glide or @landing is none { :scrolling } else { :undecided(none) }
  }

  fn lift(touch: TouchEvent) {
    if touch.target_touches.is_empty() { @finger = :away }
  }

  <input
    type="range"
    value={setting}
    on.input={hear(value)}
    on.pointerdown={@landing = event}
    on.pointermove={decide(event, false)}
    on.pointerup={
      decide(event, true)
      @landing = none
    }
    on.pointercancel={
      if @finger is not :away { @finger = :scrolling }
      @landing = none
    }
    on.mount={
      element.on_touchstart(touch => land(touch), passive: false)
      element.on_touchend(touch => lift(touch))
      element.on_touchcancel(touch => lift(touch))
      document.on_scroll(scroll => @last_scroll = scroll.time_stamp)
    }
    ...
  />
}
