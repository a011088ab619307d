// The keyboard's shortcuts.
import widgets/shortcuts { Command, Keys, Listener }
import ./daytime
import ./lens { Mount, first_place, highest, hollowest, last_place, lowest, roundest, steepest }
import ./sun { sunrise, sunset }
import ./workshop

pub type Setting = place | height | tilt | curve
pub type Shortcut = nudge(Setting, Int) | put_away | move_sun(Int) | run | cancel_drag | undo | redo

fn command(keys: Keys, label: Str, id: Shortcut) -> Command<Shortcut> {
  Command { id, label, keys }
}

// These work only while the picture has the focus, since sliders and tabs need the arrows too.
pub const on_picture: List<Command<Shortcut>> = [
  command("left", "Move east", :nudge(:place, -1)),
  command("right", "Move west", :nudge(:place, 1)),
  command("up", "Raise", :nudge(:height, 1)),
  command("down", "Lower", :nudge(:height, -1)),
  command("delete", "Put away", :put_away),
]

pub const anywhere: List<Command<Shortcut>> = [
  command("a", "Tilt east", :nudge(:tilt, -1)),
  command("d", "Tilt west", :nudge(:tilt, 1)),
  command("w", "More convex", :nudge(:curve, 1)),
  command("s", "More concave", :nudge(:curve, -1)),
  command("q", "Earlier sun", :move_sun(-10)),
  command("e", "Later sun", :move_sun(10)),
  command("r", "Run the day", :run),
  command("escape", "Cancel a drag", :cancel_drag),
  command("mod+z", "Undo", :undo),
  command("mod+shift+z", "Redo", :redo),
]

var listener = Listener()

pub fn press(event: KeyEvent, commands: [Command<Shortcut>]) {
  shortcut = @listener.press(event, commands) else return
  if daytime.is_running { return }
  match shortcut {
    :nudge(setting, by) => if workshop.selected_mount is some(mount) {
      workshop.adjust(nudged(mount, setting, by), control: setting.name)
    }
    :put_away => if workshop.selected is some(lens) { workshop.put_away(lens) }
    :move_sun(by) => workshop.hold_sun((workshop.minute + by).clamp(sunrise, sunset))
    :run => workshop.run_day()
    :cancel_drag => workshop.cancel_drag()
    :undo => workshop.undo()
    :redo => workshop.redo()
  }
}

fn nudged(mount: Mount, setting: Setting, by: Int) -> Mount {
  match setting {
    :place => Mount { ..mount, place: (mount.place + by).clamp(first_place, last_place) }
    :height => Mount { ..mount, height: (mount.height + by).clamp(lowest, highest) }
    :tilt => Mount { ..mount, tilt: (mount.tilt + by).clamp(-steepest, steepest) }
    :curve => Mount { ..mount, curve: (mount.curve + by).clamp(hollowest, roundest) }
  }
}
