// The day's puzzle: its story, its orders, and the button that runs it.
import icons { Icon }
import ../daytime
import ../order { Order }
import ../sun
import ../workshop

pub view Orders() {
  live weekday = workshop.rig.weekday

  <aside class="panel orders" aria-label="Orders">
    <h2>{@weekday.title}</h2>
    <p class="story">{@weekday.story()}</p>
    <ul>
      for order in @weekday.orders() {
        <li>
          <button
            class="plain"
            data-tip="Hold the sun at {sun.clock(order.midpoint())}"
            disabled={daytime.is_running}
            on.click={workshop.hold_sun(order.midpoint())}
          >
            <OrderCard order={order}/>
          </button>
        </li>
      }
    </ul>
    <Thatch/>
    if daytime.day is some(day) and day.rig != workshop.rig {
      <p class="muted">"These results are from before your last change."</p>
    }
    <details key={@weekday}><summary>"A hint"</summary><p>{@weekday.hint()}</p></details>
    <RunButtons/>
  </aside>
}

// An order, and how it stands in the latest run.
pub view OrderCard(order: Order) {
  live delivered = if daytime.day is some(day) { order.delivered(day.readings) } else { 0 }
  live full_scale = 1.25 * F64(order.most else order.least)

  <span class="order for-{order.building.name}">
    <strong>{order.building.label}</strong>
    <span class="hours">{order.hours()}</span>
    <span class="gauge" aria-hidden="true">
      <span class="fill" style.width="{min(100.0 * F64(@delivered) / @full_scale, 100.0)}%"></span>
      <span class="mark" style.left="{100.0 * F64(order.least) / @full_scale}%"></span>
      if order.most is some(most) {
        <span class="mark" style.left="{100.0 * F64(most) / @full_scale}%"></span>
      }
    </span>
    <span class="standing">
      if daytime.day is some(day) and day.minute() >= order.until {
        match order.verdict(day.readings) {
          :met => <b class="success">"Met"</b>
          :too_cold => <b class="danger">"Too cold"</b>
          :too_hot => <b class="danger">"Too hot"</b>
        }
      } else {
        <span class="muted">{order.wish}</span>
      }
    </span>
    <span class="tally">"{@delivered.with_commas()} of {order.wanted()}"</span>
  </span>
}

view Thatch() {
  live weekday = workshop.rig.weekday
  live smokes = daytime.day?.smokes() else []

  <div class="thatch">
    <Icon name={icons.flame}/>
    <div>
      <p>
        "{@weekday.weather} thatch smokes if {@weekday.smoke_point} suns of light linger on it."
      </p>
      <div role="status">
        for smoke in @smokes {
          <p class="danger">"{smoke.building.label}: smoke at {sun.clock(smoke.minute)}"</p>
        }
      </div>
    </div>
  </div>
}

// Both buttons keep their places, so that a double click on Stop doesn't start the day again.
view RunButtons() {
  <div class="run">
    if daytime.is_running {
      <button on.click={daytime.forget()}>"Stop"</button>
    } else {
      <button disabled={daytime.day is none} on.click={daytime.open_report()}>"Report"</button>
    }
    <button
      class="primary"
      on.click={
        // The first click of a double click has changed what this button does.
        if event.click_count == 2 { return }
        if daytime.is_running { daytime.skip_to_evening() } else { workshop.run_day() }
      }
    >
      if daytime.is_running {
        <Icon name={icons.fast_forward}/>"Skip to evening"
      } else {
        <Icon name={icons.sunrise}/>"Run the day"
      }
    </button>
  </div>
}
