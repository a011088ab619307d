// Replays, close up and slowly, the moment when each roof began to smoke.
import icons { Icon }
import widgets/tabs
import ../day { Day, Smoke }
import ../daytime
import ../paint/camera { Camera }
import ../paint/fumes
import ../paint/picture { Picture, Shot }
import ../sun { Minute, sunrise, sunset }
import ../workshop

const minutes_before = 30
const minutes_after = 16

pub view Replays(day: Day, first: Smoke) {
  var chosen = first

  <section class="replays">
    <tabs.Tabs
      id="smokes"
      aria-label="Roofs that smoked"
      items={day.smokes()}
      selected={@chosen}
      on.select={@chosen = value}
    >
      view label(smoke) { "{smoke.building.label}, {sun.clock(smoke.minute)}" }
    </tabs.Tabs>
    <tabs.Panel id="smokes"><Replay key={@chosen.building} day={day} smoke={@chosen}/></tabs.Panel>
  </section>
}

view Replay(day: Day, smoke: Smoke) {
  var minute: Minute = max(smoke.minute - minutes_before, sunrise)
  var showings = 0
  live culprit = day.culprit(smoke) else panic("the bare sun scorches nothing")
  live camera = Camera.framing(fumes.on_roof(smoke.building, smoke.meter), @culprit.pivot())

  task play {
    restart on @showings

    for next in max(smoke.minute - minutes_before, sunrise)..=min(
      smoke.minute + minutes_after,
      sunset,
    ) {
      @minute = next
      await sleep(if next == smoke.minute { 700ms } else { 80ms })
    }
  }

  fn go_there() {
    workshop.hold_sun(smoke.minute)
    workshop.select(@culprit.lens)
    daytime.close_report()
  }

  <div class="screen">
    <Picture
      shot={Shot { ..Shot.of_day(day, @minute), camera: @camera }}
      id="replay"
      role="img"
      aria-label="Replay of the first smoke"
    />
    <time class.smoking={@minute >= smoke.minute}>{sun.clock(@minute)}</time>
  </div>
  <p class="blame">
    "The {smoke.building.name}'s thatch began to smoke at {sun.clock(smoke.minute)}, in light from the {@culprit.lens.label.lower_ascii()}."
  </p>
  <div class="row">
    <button class="small" on.click={@showings += 1}><Icon name={icons.rotate_ccw}/>"Replay"</button>
    <button class="small" on.click={go_there()}>
      <Icon name={icons.wrench}/>"Adjust at {sun.clock(smoke.minute)}"
    </button>
  </div>
}
