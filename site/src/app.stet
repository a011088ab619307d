import browser
import icons { Icon }
import widgets/tabs
import widgets/toasts
import widgets/tooltips
import ./daytime
import ./diary
import ./double_press
import ./keys
import ./news
import ./progress { Progress }
import ./salvage
import ./views/bench { Bench }
import ./views/evening { Evening }
import ./views/help { Help }
import ./views/orders { Orders }
import ./views/stage { Stage }
import ./views/sundial { Sundial }
import ./views/sweep { Sweep }
import ./week { Weekday }
import ./workshop

// Every handler, action and task has to keep a rig by `change_rig`, which a running day rules out.
claim never uses Progress.keep except [diary.change_rig]

// Anything else is saved by `note`, which leaves the saved rigs and wins.
claim never uses diary.save except [diary.change_rig, diary.note]
claim never uses Storage.set except [diary.save]

// None of them may make a blank week, which it could save over the player's.
claim never uses Progress.new except [diary.slot, salvage.of_damaged, Progress.is_untouched]
claim never uses Progress.from_parts except [salvage.of_damaged]
claim never uses salvage.of_damaged except [diary.salvaged, diary.look_for_damage]

// Every toast is shown by `tell`, which ends the one before.
claim never uses toasts.show
claim never uses toasts.show_with_button except [news.tell]

view Page() {
  <div
    class="game dark"
    on.keydown={keys.press(event, keys.anywhere)}
    on.mount={double_press.watch(element)}
  >
    <header class="masthead">
      <h1><Icon name={icons.glasses}/>"The Giant's Spare Spectacles"</h1>
      <Week/>
      <Tools/>
    </header>
    if diary.notice is some(lost) {
      <div class="alert warning damage">
        <p role="alert">{salvage.notice(lost)}</p>
        <button class="small" on.click={diary.dismiss_notice()}>"Dismiss"</button>
      </div>
    }
    <main>
      <tabs.Panel id="week">
        <div class="table">
          <div class="panel scene"><Stage/><Sundial/></div>
          <div class="under"><Bench/><Sweep/></div>
          <Orders/>
        </div>
      </tabs.Panel>
    </main>
    if daytime.shows_report and daytime.day is some(day) { <Evening day={day}/> }
    <toasts.ToastList/>
    <tooltips.Tooltips/>
  </div>
}

view Week() {
  <tabs.Tabs
    id="week"
    aria-label="Days of the week"
    items={Weekday.all}
    selected={diary.today}
    on.select={workshop.open(value)}
  >
    view label(weekday) {
      {weekday.label.first_bytes(3)}
      if diary.progress.won.has(weekday) {
        <Icon name={icons.sun} class="won-mark" aria-label="won"/>
      }
    }
  </tabs.Tabs>
}

view Tools() {
  var shows_help = false

  <div class="tools">
    <button
      class="ghost icon"
      aria-label="Undo"
      data-tip="Undo"
      disabled={daytime.is_running or not diary.can_undo}
      on.click={workshop.undo()}
    >
      <Icon name={icons.undo_2}/>
    </button>
    <button
      class="ghost icon"
      aria-label="Redo"
      data-tip="Redo"
      disabled={daytime.is_running or not diary.can_redo}
      on.click={workshop.redo()}
    >
      <Icon name={icons.redo_2}/>
    </button>
    <button class="ghost" aria-label="How to play" on.click={@shows_help = true}>
      <Icon name={icons.circle_help}/><span class="wide-only">"How to play"</span>
    </button>
    if @shows_help { <Help on.close={@shows_help = false}/> }
  </div>
}
