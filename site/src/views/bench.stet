// The drawer of lenses, and the controls for the one that's selected.
import icons { Icon }
import widgets/menus
import ../daytime
import ../diary
import ../lens {
  Lens, Mount, first_place, highest, hollowest, last_place, lowest, roundest, steepest,
}
import ../news
import ../sun
import ../week { Weekday }
import ../workshop
import ./slider { Slider }

pub view Bench() {
  <fieldset class="bench" aria-label="Workbench" disabled={daytime.is_running}>
    <div class="supplies">
      <div class="drawer" role="group" aria-label="The giant's drawer">
        for lens in workshop.rig.weekday.drawer() { <DrawerLens lens={lens}/> }
      </div>
      <BorrowMenu/>
    </div>
    <div class="panel controls" tabindex="-1">
      if workshop.selected_mount is some(mount) {
        <Controls key={mount.lens} mount={mount}/>
      } else {
        <p class="muted">"Pick a lens from the drawer to mount it, or to adjust it."</p>
      }
    </div>
  </fieldset>
}

view DrawerLens(lens: Lens) {
  live is_mounted = workshop.rig.mount_of(lens) is not none
  live outline = Mount { lens, place: 20, height: 30, curve: 60 }.glass().outline()

  <button
    class="plain"
    class.mounted={@is_mounted}
    aria-label={lens.label}
    aria-pressed={@is_mounted and workshop.selected == lens}
    on.click={
      if not workshop.pick(lens) {
        news.tell("There's no room for it. Move the other lenses aside.", 5s)
      }
    }
  >
    <svg viewBox="7 23 26 14" aria-hidden="true">
      <polygon
        class.smoked={lens == :smoked}
        points={@outline.map(point => "{point.x},{point.y}").join(" ")}
      />
    </svg>
    <span>{lens.label}</span>
    <small>
      if @is_mounted { "on its pole" } else { "in the drawer" }
    </small>
  </button>
}

view BorrowMenu() {
  fn borrow(from: Weekday) {
    if workshop.borrow(from) is some(loan) { news.tell(loan.notice(), 10s, about: loan.after) }
  }

  <menus.Menu class="small borrow" popup_label="Days to borrow from">
    view label() { "Borrow from"<Icon name={icons.chevron_down}/> }
    for weekday in Weekday.all {
      if weekday == diary.today { continue }
      <menus.MenuItem
        disabled={diary.progress.rig_for(weekday).mounts.is_empty()}
        on.click={borrow(weekday)}
      >
        {weekday.label}
      </menus.MenuItem>
    }
  </menus.Menu>
}

view Controls(mount: Mount) {
  var obstacle: Lens? = none

  action slide(control: Text, wanted: Mount) {
    restart if running

    @obstacle = workshop.rig.obstacle(wanted)
    workshop.adjust(wanted, control: control)
    await sleep(3s)
    @obstacle = none
  }

  <header>
    <h3>{mount.lens.label}</h3>
    if @obstacle is some(other) {
      <small class="danger" role="alert">"The {other.label.lower_ascii()} is in the way."</small>
    } else {
      <small class="muted">"{mount.lens.width} m wide, refractive index {mount.lens.index}"</small>
    }
    <button class="ghost small" on.click={workshop.put_away(mount.lens)}>
      <Icon name={icons.archive}/>"Put away"
    </button>
  </header>
  <Setting
    label="Curve"
    low={hollowest}
    high={roundest}
    setting={mount.curve}
    reading={describe_curve(mount.curve)}
    on.slide={slide("curve", Mount { ..mount, curve: value })}
  />
  <Setting
    label="Tilt"
    low={-steepest}
    high={steepest}
    setting={mount.tilt}
    reading={describe_tilt(mount.tilt)}
    on.slide={slide("tilt", Mount { ..mount, tilt: value })}
  />
  <Setting
    label="Height"
    low={lowest}
    high={highest}
    setting={mount.height}
    reading="{mount.height} m"
    on.slide={slide("height", Mount { ..mount, height: value })}
  />
  <Setting
    label="Pole"
    low={first_place}
    high={last_place}
    setting={mount.place}
    reading="{mount.place} m from the east"
    on.slide={slide("place", Mount { ..mount, place: value })}
  />
}

view Setting(label: Str, low: Int, high: Int, setting: Int, reading: Str, on.slide: Int) {
  <div class="slider">
    <span>{label}</span>
    <span class="muted reading">{reading}</span>
    <Slider
      aria-label={label}
      aria-valuetext={reading}
      min={low}
      max={high}
      setting={setting}
      on.slide={on.slide(value)}
    />
  </div>
}

fn describe_curve(curve: Int) -> Text {
  if curve > 0 { "convex {curve}" } else if curve < 0 { "concave {-curve}" } else { "flat" }
}

fn describe_tilt(tilt: Int) -> Text {
  "{tilt.abs()}°, facing the {sun.clock(sun.minute_at(F64(tilt)))} sun"
}
