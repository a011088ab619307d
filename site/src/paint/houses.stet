// The buildings. Each roof is painted from the same arcs that the rays land on.
import browser
import ../town { Building, Roof }
import ../vector { Vector }
import ./brush { Brush }
import ./palette { Color, Palette }

const timber = 0x54382a

table wall_color(building: Building) -> Int {
  :barn      => 0xa8503c
  :laundry   => 0xbcd3dc
  :dairy     => 0xf3f0e6
  :bakery    => 0xf0c98f
  :bathhouse => 0xe9d3c8
  else       => 0xeadcbd
}

// A roof's color, and that of the lines on it.
table roof_colors(roof: Roof) -> (Int, Int) {
  :thatch => (0xcfa14e, 0x9b722f)
  :tile   => (0xbd5238, 0x8a3526)
  :slate  => (0x64708a, 0x454e66)
  :dome   => (0x48a893, 0x2a7468)
}

pub fn roof_outline(building: Building) -> List<Vector> {
  building.roofline().flat_map(arc => arc.points(12))
}

pub fn paint_building(brush: Brush, palette: Palette, building: Building) {
  paint_walls(brush, palette, building)
  paint_openings(brush, palette, building)
  paint_roof(brush, palette, building)
  paint_trade(brush, palette, building)
}

fn paint_walls(brush: Brush, palette: Palette, building: Building) {
  (east, width, eaves) = (F64(building.east) + 0.2, F64(building.width) - 0.4, building.eaves)
  brush.box(east, 0.0, width, eaves, palette.lit(wall_color(building)))
  brush.box(east, 0.0, width, 0.5, palette.lit(0x8b8078))
  brush.box(east, eaves - 0.6, width, 0.6, "rgb(30 15 30 / 0.25)")
  if building.roof != :thatch { return }
  for x in [east, east + width - 0.25] { brush.box(x, 0.0, 0.25, eaves, palette.lit(timber)) }
  brush.box(east, 2.45, width, 0.2, palette.lit(timber))
}

fn paint_openings(brush: Brush, palette: Palette, building: Building) {
  brush.shape("M{building.middle() - 0.7} 0 v1.5 a0.7 0.7 0 0 0 1.4 0 v-1.5Z", palette.lit(timber))
  lamplight = Color(0x3b4c68).mixed(Color(0xffcf6b), min(palette.gloom * 3.5, 1.0)).css()
  for y in [1.0, 3.2] {
    if y + 1.5 > building.eaves { continue }
    for side in [-0.29, 0.29] {
      x = building.middle() + side * F64(building.width) - 0.5
      brush.box(x, y, 1.0, 1.1, lamplight)
      brush.sketch("M{x} {y} h1 v1.1 h-1Z m0.5 0 v1.1 m-0.5 -0.55 h1", 0.12, palette.lit(timber))
    }
  }
}

fn paint_roof(brush: Brush, palette: Palette, building: Building) {
  (fill, shade) = roof_colors(building.roof)
  outline = roof_outline(building)
  brush.polygon(outline, palette.lit(fill))
  brush.within(outline, () => brush.sketch(roof_pattern(building), 0.1, palette.lit(shade)))
  brush.line(outline + [outline[0]], 0.22, palette.lit(shade))
}

// Straws, ribs or rows of tiles, as a path.
fn roof_pattern(building: Building) -> Text {
  (middle, eaves, ridge) = (building.middle(), building.eaves, building.ridge)
  strokes = List.filled_by(2 * building.width, i => {
    x = F64(building.east) + F64(i) / 2.0
    match building.roof {
      :thatch => "M{x} {eaves + F64(i % 3) * 0.7} l{(middle - x) * 0.16} 1.1"
      :dome => if i % 3 == 2 { "M{x} {eaves} Q{x} {ridge - 0.6} {middle} {ridge}" } else { "" }
      :tile | :slate => "M{building.east} {eaves + F64(i) * 0.55} h{building.width}"
    }
  })

  strokes.join(" ")
}

// Something by the door that shows what goes on inside.
fn paint_trade(brush: Brush, palette: Palette, building: Building) {
  (east, west) = (F64(building.east), F64(building.west()))
  match building {
    :bakery => for stripe in 0..9 {
      color = palette.lit(if stripe % 2 == 0 { 0xc2443a } else { 0xfdf3e0 })
      brush.shape("M{east + 0.4 + 0.8 * F64(stripe)} 3 v-0.6 a0.4 0.3 0 0 1 0.8 0 v0.6Z", color)
    }
    :bathhouse => for x in [east + 0.2, east + 2.6, west - 3.1, west - 0.7] {
      brush.box(x, 0.5, 0.5, building.eaves - 0.7, palette.lit(0xfffaf2))
    }
    :laundry => {
      brush.sketch("M{east} 3 q-2.5 -0.5 -5 0 v-3", 0.12, palette.lit(0xd9c9a8))
      for i, hex in [0xffffff, 0xe98a8a, 0xf3d77c] {
        brush.box(east - 4.4 + 1.4 * F64(i), 1.3, 1.1, 1.5, palette.lit(hex))
      }
    }
    :dairy => for x in [west + 0.2, west + 1.2] {
      brush.shape("M{x} 0 v0.9 l0.2 0.3 v0.3 h0.4 v-0.3 l0.2 -0.3 v-0.9Z", palette.lit(0xc5ced6))
    }
    :beekeeper => for x in [west + 0.7, west + 2.6] {
      brush.shape("M{x} 0 q0 1.7 0.75 1.7 t0.75 -1.7Z", palette.lit(0xe2b04a))
      brush.disc(Vector(x + 0.75, 0.4), 0.18, palette.lit(timber))
    }
    else => {}
  }
}
