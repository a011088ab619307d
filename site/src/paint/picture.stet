// Paints one moment of the town, from back to front.
import browser
import ../day { Day }
import ../lens { Lens, Mount }
import ../light { Scene }
import ../sun { Minute }
import ../town { Building }
import ./beams
import ./brush { Brush }
import ./camera { Camera, aspect, whole_town }
import ./fumes { Fumes, no_fumes }
import ./houses
import ./landscape
import ./lenses
import ./palette { Palette }

const widest_canvas = 2400

// All that a picture depends on.
pub data Shot {
  mounts: List<Mount>,
  minute: Minute,
  fumes: Fumes = no_fumes,
  selected: Lens? = none,
  shows_swings: Bool = false,
  camera: Camera = whole_town,
}

pub fn Shot.of_day(day: Day, minute: Minute) -> Shot {
  Shot { mounts: day.rig.mounts, minute, fumes: Fumes.at(day, minute) }
}

fn paint(pen: CanvasRenderingContext2D, shot: Shot) {
  (brush, palette) = (Brush(pen, shot.camera), Palette.at(shot.minute))
  scene = Scene(shot.mounts)
  traces = sun.rays_in_tick(shot.minute).map(ray => scene.trace(ray))

  landscape.paint_distance(brush, palette, shot.minute)
  beams.paint_shadows(brush, traces)
  for mount in shot.mounts { lenses.paint_pole(brush, palette, mount) }
  beams.paint_beams(brush, traces)
  for building in Building.all { houses.paint_building(brush, palette, building) }
  landscape.paint_ground(brush, palette)
  beams.paint_landings(brush, traces)
  shot.fumes.paint(brush, shot.minute)
  for mount in shot.mounts { lenses.paint_lens(brush, mount, mount.lens == shot.selected) }
  for mount in shot.mounts {
    if shot.shows_swings { lenses.paint_swing(brush, mount) }
    if mount.lens == shot.selected { lenses.paint_handles(brush, mount) }
  }
}

// A canvas that's painted again whenever its shot or its size changes.
pub view Picture(shot: Shot, ...canvas) {
  var pen: CanvasRenderingContext2D? = none
  var width = 0

  fn fit(canvas: HTMLCanvasElement) {
    pixels = (F64(canvas.client_width) * window.device_pixel_ratio).to_int_clamped(0, widest_canvas)
    if pixels == @width { return }
    canvas.width = pixels
    canvas.height = (F64(pixels) / aspect).to_int_clamped(0, widest_canvas)
    @pen = canvas.get_context("2d")
    @width = pixels
  }

  task repaint {
    restart on shot, @width

    if @pen is some(pen) { paint(pen, shot) }
  }

  <canvas
    style.aspect-ratio="{aspect}"
    on.mount={
      fit(element)
      ResizeObserver(_ => fit(element)).observe(element)
    }
    ...
  ></canvas>
}
