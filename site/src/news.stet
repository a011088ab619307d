// The one toast that's showing. A newer one ends it, so it can't come back.
import widgets/toasts
import ./diary
import ./rig { Rig }

// News that's about a rig goes as soon as that's no longer the open day's saved rig.
pub action tell(text: Text, duration: Duration, about: Rig? = none) {
  restart if running

  // Only a toast with a button goes when its caller is stopped. style.css hides the blank button.
  await race(
    () => _ = await toasts.show_with_button(text, "", duration: duration),
    () => { await until about is some(rig) and rig != diary.rig },
  )
}
