// The evening report.
import widgets/dialog
import ../day { Day }
import ../daytime
import ../report
import ./charts { Charts }
import ./orders { OrderCard }

pub view Evening(day: Day) {
  live weekday = day.rig.weekday

  <dialog.AlertDialog class="evening" aria-label="Evening report" on.close={daytime.close_report()}>
    <header>
      <hgroup>
        <p class="muted">"{@weekday.label}'s evening report"</p>
        <h2 class.won={day.is_won()}>{report.headline(day)}</h2>
      </hgroup>
      <button class="primary" on.click={daytime.close_report()}>"Back to the lenses"</button>
    </header>
    <div class="findings">
      <div class="verdicts">
        for order in @weekday.orders() { <OrderCard order={order}/> }
      </div>
      <Charts day={day}/>
    </div>
  </dialog.AlertDialog>
}
