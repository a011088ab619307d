import icons { Icon }
import widgets/tabs
import widgets/toasts
import ./daytime
import ./diary
import ./views/bench { Bench }
import ./views/evening { Evening }
import ./views/orders { Orders }
import ./views/stage { Stage }
import ./views/sundial { Sundial }
import ./week { Weekday }
import ./workshop

view Page() {
  <div class="game dark">
    <header class="masthead">
      <h1><Icon name={icons.glasses}/>"The Giant's Spare Spectacles"</h1>
      <Week/>
    </header>
    <main>
      <tabs.Panel id="week">
        <div class="table">
          <div class="panel scene"><Stage/><Sundial/></div>
          <Bench/>
          <Orders/>
        </div>
      </tabs.Panel>
    </main>
    if daytime.shows_report and daytime.day is some(day) { <Evening day={day}/> }
    <toasts.ToastList/>
  </div>
}

view Week() {
  <tabs.Tabs
    id="week"
    aria-label="Days of the week"
    items={Weekday.all}
    selected={diary.today}
    on.select={workshop.open(value)}
  >
    view label(weekday) {
      {weekday.label.first_bytes(3)}
      if diary.progress.won.has(weekday) {
        <Icon name={icons.sun} class="won-mark" aria-label="won"/>
      }
    }
  </tabs.Tabs>
}
