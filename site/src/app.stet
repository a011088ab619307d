import ./paint/picture { Picture, Shot }
import ./sun { Minute, sunrise, sunset, tick }

var minute: Minute = 7 * 60

view Page() {
  <main>
    <h1>"The Giant's Spare Spectacles"</h1>
    <Picture
      shot={Shot { minute: @minute }}
      role="img"
      aria-label="The town at {sun.clock(@minute)}"
    />
    <input
      type="range"
      aria-label="Time of day"
      min={sunrise}
      max={sunset}
      step={tick}
      value={edit @minute}
    />
  </main>
}
