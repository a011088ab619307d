// The lenses and their poles. The glass is painted from the same arcs that bend the rays.
import browser
import ../lens { Mount }
import ./brush { Brush }
import ./palette { Palette }

const brass = "#e0ac48"

// Poles stand behind the houses, out of the light's way.
pub fn paint_pole(brush: Brush, palette: Palette, mount: Mount) {
  brush.sketch("M{mount.place} 0 V{mount.height}", 0.55, palette.lit(0x5d3f2b))
  brush.sketch("M{mount.place - 3} 0 l3 6 l3 -6", 0.3, palette.lit(0x5d3f2b))
  for y in 8..mount.height - 2 by 2 {
    brush.sketch("M{mount.place} {y} m-0.6 0 h1.2", 0.16, palette.lit(0x9a7450))
  }
}

pub fn paint_lens(brush: Brush, mount: Mount, is_selected: Bool) {
  glass = mount.glass()
  outline = glass.outline()
  tint = if mount.lens == :smoked { "rgb(45 28 30 / 0.7)" } else { "rgb(190 235 255 / 0.3)" }
  brush.polygon(outline, tint)
  brush.line(outline, 0.16, if is_selected { "#fff" } else { "rgb(205 235 255 / 0.75)" })
  for rim in [glass.east_rim, glass.west_rim] { brush.line([rim.from, rim.to], 0.6, brass) }
  brush.disc(mount.pivot(), 0.7, brass)
  brush.disc(mount.pivot(), 0.28, "#5d3f2b")
}
