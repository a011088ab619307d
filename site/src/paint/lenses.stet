// The lenses and their poles. The glass is painted from the same arcs that bend the rays.
import browser
import ../grip
import ../lens { Mount, hollowest, roundest }
import ../vector { Vector }
import ./brush { Brush }
import ./palette { Palette }

const brass = "#e0ac48"
const ink = "#33242a"

// Poles stand behind the houses, out of the light's way.
pub fn paint_pole(brush: Brush, palette: Palette, mount: Mount) {
  brush.sketch("M{mount.place} 0 V{mount.height}", 0.55, palette.lit(0x5d3f2b))
  brush.sketch("M{mount.place - 3} 0 l3 6 l3 -6", 0.3, palette.lit(0x5d3f2b))
  for y in 8..mount.height - 2 by 2 {
    brush.sketch("M{mount.place} {y} m-0.6 0 h1.2", 0.16, palette.lit(0x9a7450))
  }
}

pub fn paint_lens(brush: Brush, mount: Mount, is_selected: Bool) {
  glass = mount.glass()
  outline = glass.outline()
  tint = if mount.lens == :smoked { "rgb(45 28 30 / 0.7)" } else { "rgb(190 235 255 / 0.3)" }
  brush.polygon(outline, tint)
  brush.line(outline, 0.16, if is_selected { "#fff" } else { "rgb(205 235 255 / 0.75)" })
  for rim in [glass.east_rim, glass.west_rim] { brush.line([rim.from, rim.to], 0.6, brass) }
  brush.disc(mount.pivot(), 0.7, brass)
  brush.disc(mount.pivot(), 0.28, "#5d3f2b")
}

pub fn paint_handles(brush: Brush, mount: Mount) {
  (east, west) = grip.handles(mount)
  track = [grip.knob_at(mount, hollowest), grip.knob_at(mount, roundest)]
  brush.line(track, 0.2, "rgb(255 255 255 / 0.55)")
  paint_knob(brush, grip.knob_at(mount, mount.curve), mount.axis(), "#bfeaff")
  for handle in [east, west] { paint_knob(brush, handle, mount.axis(), "#ffd57e") }
}

// A knob has two arrowheads, which show the way that it slides.
fn paint_knob(brush: Brush, center: Vector, along: Vector, color: Str) {
  brush.disc(center, grip.knob_radius, ink)
  brush.disc(center, grip.knob_radius - 0.15, color)
  for way in [along, -along] {
    (base, side) = (center + way * 0.15, way.turned() * 0.45)
    brush.polygon([base + side, center + way * 0.8, base - side], ink)
  }
}

// The room that a lens needs, which no other lens's may overlap.
pub fn paint_swing(brush: Brush, mount: Mount) {
  brush.disc(mount.pivot(), F64(mount.lens.swing()), "rgb(255 255 255 / 0.09)")
}
