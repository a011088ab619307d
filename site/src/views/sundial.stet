// The slider that moves the sun, with each order's hours marked along it.
import ../daytime
import ../sun { sunrise, sunset, tick }
import ../workshop
import ./slider { Slider }
import ./stage

pub view Sundial() {
  <div class="sundial">
    <time>{sun.clock(stage.shot.minute)}</time>
    <div class="track">
      <Slider
        aria-label="Time of day"
        aria-valuetext={sun.clock(stage.shot.minute)}
        min={sunrise}
        max={sunset}
        step={tick}
        setting={stage.shot.minute}
        disabled={daytime.is_running}
        on.slide={workshop.hold_sun(value)}
      />
      <div class="hours" aria-hidden="true">
        for order in workshop.rig.weekday.orders() {
          <span
            class="for-{order.building.name}"
            style.left="{sun.percent_of_day(order.from - sunrise)}%"
            style.width="{sun.percent_of_day(order.until - order.from)}%"
          ></span>
        }
      </div>
    </div>
    <small class="muted wide-only">
      if daytime.is_running { "Nothing may move" } else { "Move the sun to aim" }
    </small>
  </div>
}
