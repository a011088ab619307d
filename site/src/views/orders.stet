// The day's puzzle: its story, its orders, and the button that runs it.
import icons { Icon }
import ../daytime
import ../lookahead
import ../order { Order, Verdict }
import ../sun
import ../workshop

pub view Orders() {
  live weekday = workshop.rig.weekday

  <aside class="panel orders" aria-label="Orders">
    <h2>{@weekday.title}</h2>
    <p class="story">{@weekday.story()}</p>
    <ul>
      for order in @weekday.orders() {
        <li>
          <button
            class="plain"
            data-tip="Hold the sun at {sun.clock(order.midpoint())}"
            disabled={daytime.is_running}
            on.click={workshop.hold_sun(order.midpoint())}
          >
            if lookahead.is_shown {
              <ForecastCard order={order}/>
            } else {
              <OrderCard order={order}/>
            }
          </button>
        </li>
      }
    </ul>
    if lookahead.has_failed {
      <p class="danger" role="alert">"The figures can't be worked out. Check your connection."</p>
    }
    <Thatch/>
    if daytime.day is some(day) and day.rig != workshop.rig {
      <p class="muted">
        if day.smokes().is_empty() { "The last run is" } else { "The last run and its smoke are" }
        " from before your last change."
      </p>
    }
    <details key={@weekday}><summary>"A hint"</summary><p>{@weekday.hint()}</p></details>
    <RunButtons/>
  </aside>
}

// An order, and how it stands in the latest run.
pub view OrderCard(order: Order) {
  live delivered = if daytime.day is some(day) { order.delivered(day.readings) } else { 0 }

  <Card order={order} warmth={@delivered}>
    <span class="result">
      <span>"Received " <b class="tally">{@delivered.with_commas()}</b></span>
      if daytime.day is some(day) and day.minute() >= order.until {
        <Standing verdict={order.verdict(day.readings)} if_met="Met"/>
      }
    </span>
  </Card>
}

// An order, and how it would stand if the rig on screen were run.
view ForecastCard(order: Order) {
  live figure = lookahead.figure(order)
  live warmth: Int? = match @figure {
    :current(tally) | :out_of_date(tally) => tally
    :unknown => none
  }

  <Card order={order} warmth={@warmth else 0} class.stale={@figure is not :current(_)}>
    <span class="result">
      <span>"Forecast " <b class="forecast">{@warmth?.with_commas() else "…"}</b></span>
      match @figure {
        :current(tally) => <Standing verdict={order.verdict_on(tally)} if_met="On course"/>
        :out_of_date(_) => <i class="standing">"Out of date"</i>
        :unknown => {}
      }
      if daytime.day is some(day) {
        <span class="last-run muted">"Last run {order.delivered(day.readings).with_commas()}"</span>
      }
    </span>
    if lookahead.lens is some(lens) {
      <span class="worth">
        "{lens.label} " <b>{lookahead.worth(order).map(signed) else "…"}</b>
      </span>
    }
  </Card>
}

fn signed(gain: Int) -> Text {
  if gain > 0 { "+{gain.with_commas()}" } else { gain.with_commas() }
}

view Card(order: Order, warmth: Int, children: view(), ...span) {
  live full_scale = 1.25 * F64(order.most else order.least)

  <span class="order for-{order.building.name}" ...>
    <span class="heading">
      <strong>{order.building.label}</strong>
      <span class="wish muted">{order.wish}</span>
      <span class="hours">{order.hours()}</span>
    </span>
    <span class="gauge" aria-hidden="true">
      <span class="fill" style.width="{min(100.0 * F64(warmth) / @full_scale, 100.0)}%"></span>
      <span class="mark" style.left="{100.0 * F64(order.least) / @full_scale}%"></span>
      if order.most is some(most) {
        <span class="mark" style.left="{100.0 * F64(most) / @full_scale}%"></span>
      }
    </span>
    <span class="wanted muted">"Needs {order.wanted()}"</span>
    children()
  </span>
}

view Standing(verdict: Verdict, if_met: Str) {
  match verdict {
    :met => <b class="standing success">{if_met}</b>
    :too_cold => <b class="standing danger">"Too cold"</b>
    :too_hot => <b class="standing danger">"Too hot"</b>
  }
}

view Thatch() {
  live weekday = workshop.rig.weekday
  live smokes = daytime.day?.smokes() else []

  <div class="thatch">
    <Icon name={icons.flame}/>
    <div>
      <p>
        "{@weekday.weather} thatch smokes if {@weekday.smoke_point} suns of light linger on it. "
        "Smoke isn't forecast: only a run will tell."
      </p>
      <div role="status">
        for smoke in @smokes {
          <p class="danger">"{smoke.building.label}: smoke at {sun.clock(smoke.minute)}"</p>
        }
      </div>
    </div>
  </div>
}

// Both buttons keep their places, so that a double click on Stop doesn't start the day again.
view RunButtons() {
  <div class="run">
    if daytime.is_running {
      <button on.click={daytime.forget()}>"Stop"</button>
    } else {
      <button disabled={daytime.day is none} on.click={daytime.open_report()}>"Report"</button>
    }
    <button
      class="primary"
      on.click={
        // The first click of a double click has changed what this button does.
        if event.click_count == 2 { return }
        if daytime.is_running { daytime.skip_to_evening() } else { workshop.run_day() }
      }
    >
      if daytime.is_running {
        <Icon name={icons.fast_forward}/>"Skip to evening"
      } else {
        <Icon name={icons.sunrise}/>"Run the day"
      }
    </button>
  </div>
}
