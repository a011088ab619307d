import icons { Icon }
import widgets/toasts
import ./daytime
import ./views/bench { Bench }
import ./views/evening { Evening }
import ./views/orders { Orders }
import ./views/stage { Stage }
import ./views/sundial { Sundial }

view Page() {
  <div class="game dark">
    <header class="masthead">
      <h1><Icon name={icons.glasses}/>"The Giant's Spare Spectacles"</h1>
    </header>
    <main class="table">
      <div class="panel scene"><Stage/><Sundial/></div>
      <Bench/>
      <Orders/>
    </main>
    if daytime.shows_report and daytime.day is some(day) { <Evening day={day}/> }
    <toasts.ToastList/>
  </div>
}
