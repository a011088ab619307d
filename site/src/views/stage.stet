// The picture of the town, with the buildings' names under it.
import ../paint/camera { whole_town }
import ../paint/picture { Picture, Shot }
import ../sun
import ../town { Building }
import ../workshop

pub view Stage() {
  live shot = Shot {
    mounts: workshop.rig.mounts,
    minute: workshop.minute,
    selected: workshop.selected,
  }

  <div class="stage">
    <Picture
      shot={@shot}
      id="town"
      role="img"
      aria-label="The town at {sun.clock(@shot.minute)}, under {@shot.mounts.size.with_noun("lens", "lenses")}"
    />
    <ul class="signs">
      for building in Building.all {
        <li
          class.customer={workshop.rig.weekday.orders().any(order => order.building == building)}
          style.left="{whole_town.percent_across(building.middle())}%"
        >
          <span>{building.label}</span>
        </li>
      }
    </ul>
  </div>
}
