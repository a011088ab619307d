// Paints one moment of the town, from back to front.
import browser
import ../sun { Minute }
import ../town { Building }
import ./brush { Brush }
import ./camera { Camera, canvas_height, canvas_width, whole_town }
import ./houses
import ./landscape
import ./palette { Palette }

// All that a picture depends on.
pub data Shot { minute: Minute, camera: Camera = whole_town }

fn paint(pen: CanvasRenderingContext2D, shot: Shot) {
  (brush, palette) = (Brush(pen, shot.camera), Palette.at(shot.minute))
  landscape.paint_distance(brush, palette, shot.minute)
  for building in Building.all { houses.paint_building(brush, palette, building) }
  landscape.paint_ground(brush, palette)
}

// A canvas that's painted again whenever its shot changes.
pub view Picture(shot: Shot, ...canvas) {
  var pen: CanvasRenderingContext2D? = none

  task repaint {
    restart on shot, @pen is none

    if @pen is some(pen) { paint(pen, shot) }
  }

  <canvas
    width={canvas_width}
    height={canvas_height}
    on.mount={@pen = element.get_context("2d")}
    ...
  ></canvas>
}
