// The picture of the town, with the buildings' names under it.
import browser
import page
import ../daytime
import ../diary
import ../glance
import ../keys
import ../paint/camera { whole_town }
import ../paint/picture { Picture, Shot }
import ../report
import ../sun
import ../town { Building }
import ../vector { Vector }
import ../workshop

pub live shot = if daytime.is_running and daytime.day is some(day) {
  Shot.of_day(day, day.minute())
} else {
  Shot {
    mounts: workshop.rig.mounts,
    minute: workshop.minute,
    selected: workshop.selected,
    shows_swings: workshop.is_dragging,
  }
}

fn point_of(event: PointerEvent) -> Vector {
  whole_town.point_at(event.x / event.width, event.y / event.height)
}

// How many meters off a press may be. A finger needs more room than a mouse.
fn reach_of(event: PointerEvent) -> F64 {
  (if event.touch { 16.0 } else { 12.0 }) * whole_town.width / event.width
}

pub view Stage() {
  var is_over_lens = false
  var is_mouse = true

  // A finger scrolls the page from the picture too, unless one has hold of a lens.
  live pins_page = workshop.is_dragging and not @is_mouse

  // A second finger may land anywhere. The picture has its own listener as well, since the browser
  // waits only for one that was there before the finger.
  task pin_page {
    run while @pins_page

    document.on_touchmove(touch => touch.prevent_default(), passive: false)
    await until not @pins_page
  }

  // In a short window, the player may have scrolled past the town to reach Run the day.
  task show_town {
    run while daytime.is_running

    if page.rect("#town") is some(box) and box.y < 0.0 { Window.scroll_into_view("town") }
  }

  <div class="stage" class.can-grab={@is_over_lens} class.grabbing={workshop.is_dragging}>
    <Picture
      shot={@shot}
      id="town"
      role="img"
      aria-label="The town at {sun.clock(@shot.minute)}, under {@shot.mounts.size.with_noun("lens", "lenses")}"
      tabindex="0"
      on.keydown={keys.press(event, keys.on_picture)}
      on.pointerdown={
        if not workshop.is_dragging { @is_mouse = not (event.touch or event.pen) }
        if event.button == 0 { workshop.grab(event.id, point_of(event), reach_of(event)) }
      }
      on.pointermove={
        workshop.drag_to(event.id, point_of(event))
        @is_over_lens = workshop.within_reach(point_of(event), reach_of(event)) is not none
      }
      on.pointerup={workshop.let_go(event.id)}
      on.pointercancel={workshop.cancel_drag()}
      on.touchmove={if @pins_page { event.prevent_default() }}
    />
    <Signs/>
    if diary.progress.is_untouched() and not daytime.is_running {
      <p class="coach">"Drag the lens until its beam falls on the bathhouse."</p>
    }
  </div>
}

view Signs() {
  live glances = glance.at(workshop.rig.weekday, @shot.mounts, @shot.minute)

  <ul class="signs">
    for building in Building.all {
      <li
        class="for-{building.name}"
        class.customer={workshop.rig.weekday.orders().any(order => order.building == building)}
        style.left="{whole_town.percent_across(building.middle())}%"
      >
        <span>{building.label}</span>
        if @glances[Int(building)] is :glare(tenths, is_risky) {
          <small class.risky={is_risky}>{report.suns(tenths)}</small>
        }
      </li>
    }
  </ul>
}
