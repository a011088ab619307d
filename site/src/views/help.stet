import widgets/dialog
import widgets/shortcuts
import ../keys

pub view Help(on.close) {
  <dialog.Dialog class="help" aria-label="How to play" on.close={on.close()}>
    <header class="row">
      <h2>"How to play"</h2>
      <button class="end" on.click={on.close()}>"Close"</button>
    </header>
    <div class="pages">
      <div class="stack">
        <p>
          <b>"Mount. "</b>
          "Pick a lens from the drawer, and drag it about the sky. Its gold handles tilt it, and its blue knob sets the curve."
        </p>
        <p>
          <b>"Aim. "</b>
          "Click an order to hold the sun in its hours, or slide the sun yourself."
        </p>
        <p>
          <b>"The forecast "</b>
          "on each card is the tally that a run of this rig would give. It takes a moment to follow a change. Smoke isn't forecast, so only a run will tell."
        </p>
        <p>
          <b>"A lens's worth "</b>
          "is on each card while it's selected. That's the forecast, less the forecast with that lens put away. Its shadow can make that negative."
        </p>
        <p>
          <b>"The chart "</b>
          "shows where the light that meets the selected lens lands, all day. Each row has a building's warmth from that light, and when it peaks. Choose the row to hold the sun there."
        </p>
        <p>
          <b>"Borrow from"</b>
          ", under the drawer, copies another day's lenses just as they stand there, and one Undo takes it back. A lens stays behind if it isn't in today's drawer, or if your other lenses leave it no room."
        </p>
        <p>
          <b>"Run. "</b>
          "Nothing may move from sunrise to sunset. You win the day if every order is met and no thatch smokes."
        </p>
        <p>
          <b>"Warmth "</b>
          "is the light that lands on a building's roof and walls. A beam of full sunlight a meter wide brings 1 each minute. An order counts only what arrives in its hours."
        </p>
        <p>
          <b>"A lens "</b>
          "only moves light about, and loses a little of it. So beside every bright spot there's a shadow."
        </p>
      </div>
      <div class="keys">
        <shortcuts.Sheet commands={keys.anywhere}/>
        <p class="muted">"After a click on the picture:"</p>
        <shortcuts.Sheet commands={keys.on_picture}/>
      </div>
    </div>
  </dialog.Dialog>
}
