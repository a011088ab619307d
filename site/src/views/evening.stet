// The evening report.
import widgets/dialog
import ../day { Day }
import ../daytime
import ../diary
import ../paint/picture { Picture, Shot }
import ../report
import ../sun
import ../workshop
import ./charts { Charts }
import ./orders { OrderCard }
import ./replay { Replays }

pub view Evening(day: Day) {
  live weekday = day.rig.weekday

  <dialog.AlertDialog class="evening" aria-label="Evening report" on.close={daytime.close_report()}>
    <header>
      <hgroup>
        <p class="muted">"{@weekday.label}'s evening report"</p>
        <h2 class.won={day.is_won()}>{report.headline(day)}</h2>
      </hgroup>
      <button class.primary={not day.is_won()} on.click={daytime.close_report()}>
        "Back to the lenses"
      </button>
      if day.is_won() and @weekday.next() is some(tomorrow) {
        <button class="primary" on.click={workshop.open(tomorrow)}>"On to {tomorrow.label}"</button>
      }
    </header>
    if day.is_won() and diary.progress.is_week_won() {
      <p class="alert success">
        "That's the whole week won. The giant wakes to a warm town and a warm loaf, and says that you can keep the spectacles."
      </p>
    }
    <div class="findings">
      <div class="verdicts">
        if day.smokes().first() is some(smoke) {
          <Replays key={smoke.building} day={day} first={smoke}/>
        } else {
          <Postcard day={day}/>
        }
        for order in @weekday.orders() { <OrderCard order={order}/> }
      </div>
      <Charts day={day}/>
    </div>
  </dialog.AlertDialog>
}

// A day with no smoke has nothing to replay, so it gets a picture of its last order.
view Postcard(day: Day) {
  live minute = day.rig.weekday.orders().last()?.midpoint() else panic("every day has an order")

  <figure>
    <Picture
      shot={Shot.of_day(day, @minute)}
      role="img"
      aria-label="The town at {sun.clock(@minute)}"
    />
    <figcaption class="muted">
      "The town at {sun.clock(@minute)}. No thatch smoked all day."
    </figcaption>
  </figure>
}
