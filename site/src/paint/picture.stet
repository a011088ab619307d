// Paints one moment of the town, from back to front.
import browser
import ../lens { Lens, Mount }
import ../light { Scene }
import ../sun { Minute }
import ../town { Building }
import ./beams
import ./brush { Brush }
import ./camera { Camera, canvas_height, canvas_width, whole_town }
import ./houses
import ./landscape
import ./lenses
import ./palette { Palette }

// All that a picture depends on.
pub data Shot {
  mounts: List<Mount>,
  minute: Minute,
  selected: Lens? = none,
  camera: Camera = whole_town,
}

fn paint(pen: CanvasRenderingContext2D, shot: Shot) {
  (brush, palette) = (Brush(pen, shot.camera), Palette.at(shot.minute))
  scene = Scene(shot.mounts)
  traces = sun.rays_in_tick(shot.minute).map(ray => scene.trace(ray))

  landscape.paint_distance(brush, palette, shot.minute)
  beams.paint_shadows(brush, traces)
  for mount in shot.mounts { lenses.paint_pole(brush, palette, mount) }
  beams.paint_beams(brush, traces)
  for building in Building.all { houses.paint_building(brush, palette, building) }
  landscape.paint_ground(brush, palette)
  beams.paint_landings(brush, traces)
  for mount in shot.mounts { lenses.paint_lens(brush, mount, mount.lens == shot.selected) }
}

// A canvas that's painted again whenever its shot changes.
pub view Picture(shot: Shot, ...canvas) {
  var pen: CanvasRenderingContext2D? = none

  task repaint {
    restart on shot, @pen is none

    if @pen is some(pen) { paint(pen, shot) }
  }

  <canvas
    width={canvas_width}
    height={canvas_height}
    on.mount={@pen = element.get_context("2d")}
    ...
  ></canvas>
}
