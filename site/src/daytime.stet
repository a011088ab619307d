// The state of the day that's being run, or was run last.
import ./day { Day }
import ./diary
import ./rig { Rig }
import ./sun { Minute, sunrise, sunset }

// How many of the town's minutes pass in a second. The sun slows down while an order is open.
const usual_pace = 75.0
const watchful_pace = 30.0

pub var day: Day? = none
pub var shows_report = false

pub live is_running = @day is some(day) and not day.is_over()

pub fn start(rig: Rig) {
  claim @day is some(day) and day.rig == rig and day.minute() == sunrise

  @day = Day(rig)
}

pub fn forget() { (@day, @shows_report) = (none, false) }
pub fn skip_to_evening() { run_until(sunset) }
pub fn open_report() { @shows_report = true }
pub fn close_report() { @shows_report = false }

fn run_until(minute: Minute) {
  if not @is_running { return }
  if edit @day is some(day) { day.run_until(minute) }
  if @day is some(day) and day.is_over() {
    diary.record(day)
    open_report()
  }
}

fn pace() -> F64 {
  is_open =
    @day is some(day) and day.rig.weekday.orders().any(order => order.is_open_at(day.minute()))
  if is_open { watchful_pace } else { usual_pace }
}

task move_sun {
  run while @is_running

  var minute = F64(sunrise)
  var last_frame = await Window.next_frame()
  loop {
    now = await Window.next_frame()

    // A hidden tab gets no frames, and its day waits until it's shown again.
    minute += pace() * min(now - last_frame, 250.0) / 1000.0
    last_frame = now
    run_until(minute.to_int_clamped(sunrise, sunset))
  }
}
