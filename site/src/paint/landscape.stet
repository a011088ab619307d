// The sky, the hills and the sleeping giant, who are all too far off to be in the light's way.
import browser
import random
import ../sun { Minute }
import ../vector { Vector }
import ./brush { Brush }
import ./palette { Color, Palette }

pub fn paint_distance(brush: Brush, palette: Palette, minute: Minute) {
  paint_sky(brush, palette)
  paint_sun(brush, palette, minute)
  brush.shape(
    "M-3 0 V21 L4 23 L10 19 L16 22 L30 13 L52 12 L84 14 L96 22 L103 18 L112 24 L118 20 L123 22 V0Z",
    palette.lit(0x4a5f94, haze: 0.7),
  )
  paint_feet(brush, palette)
  paint_head(brush, palette)
  paint_blanket(brush, palette)
  paint_snores(brush, minute)
  paint_woods(brush, palette)
}

fn paint_sky(brush: Brush, palette: Palette) {
  sky = brush.pen.create_linear_gradient(0, 12, 0, 56)
  sky.add_color_stop(0, palette.horizon.css())
  sky.add_color_stop(0.5, palette.horizon.mixed(palette.zenith, 0.68).css())
  sky.add_color_stop(1, palette.zenith.css())
  brush.pen.fill_style = sky
  brush.pen.fill_rect(-3, -6, 126, 66)

  starlight = Color(0xffffff).css(alpha: max(palette.gloom - 0.2, 0.0) * 1.7)
  var scatter = random.new(7)
  for _ in 0..70 {
    star = Vector(120.0 * scatter.float(), 28.0 + 32.0 * scatter.float())
    brush.disc(star, 0.06 + 0.1 * scatter.float(), starlight)
  }
}

// The sun is really too far off to draw, so it's kept to an ellipse near the picture's edge.
fn paint_sun(brush: Brush, palette: Palette, minute: Minute) {
  toward = Vector.leaning(sun.angle_at(F64(minute)))
  center = Vector(60.0, 19.0) + toward / (toward.x / 60.0).hypot(toward.y / 37.0)
  color = Color(0xfff6c9).mixed(Color(0xff8a3c), palette.gloom)
  brush.glow(center, 24.0, color, 0.4)
  brush.glow(center, 6.5, color, 1.0)
  brush.disc(center, 2.7, color.mixed(Color(0xffffff), 0.4).css())
}

const giant_haze = 0.55

fn paint_head(brush: Brush, palette: Palette) {
  skin = palette.lit(0xe9b08c, haze: giant_haze)
  blush = palette.lit(0xe38f7a, haze: giant_haze)
  white = palette.lit(0xe8e4dc, haze: giant_haze)
  brush.shape("M4 0 Q10 15 26 14 Q40 13 46 0Z", palette.lit(0x3f7058, haze: giant_haze))
  brush.disc(Vector(29.0, 16.5), 6.4, skin)
  brush.disc(Vector(30.3, 18.6), 1.5, blush)
  brush.shape("M27.6 22.6 L30.4 25.2 Q32.6 26.2 32.8 23.8 L32 21.6 Q30 21.2 27.6 22.6Z", blush)

  // His closed eye, his eyebrow and his nightcap.
  brush.sketch("M27.4 21.2 Q28.7 20.4 27.8 18.9", 0.3, palette.lit(0x4a2c2a, haze: giant_haze))
  brush.sketch("M26.7 22.3 Q25.8 20.8 26.3 19.2", 0.7, white)
  brush.shape(
    "M24.6 21.8 Q15 23 10.5 12.5 Q16 15.5 24 11.6Z",
    palette.lit(0xb8434a, haze: giant_haze),
  )
  brush.sketch("M24.7 21.4 Q23 16.6 24.2 12", 1.7, white)
  brush.disc(Vector(10.3, 12.2), 1.4, white)
}

fn paint_feet(brush: Brush, palette: Palette) {
  for (x, hex) in [(97.5, 0xcf9678), (101.5, 0xe9b08c)] {
    skin = palette.lit(hex, haze: giant_haze)
    brush.shape("M{x - 5.0} 6 v7 q4 0 4.2 8 h4.8 q1.4 -3 0 -6.5 q2 -6 -1 -8.5Z", skin)
    for toe in 0..4 {
      size = 1.15 - 0.16 * F64(toe)
      brush.disc(Vector(x + 1.35 * F64(toe), 21.9 - 0.35 * F64(toe)), size, skin)
    }
  }
}

// He has pulled the fields up for a quilt, and his beard lies over it.
fn paint_blanket(brush: Brush, palette: Palette) {
  quilt = "M33 0 L35 17 Q44 19 50 22 Q62 27 72 18 Q76 15.5 81 17.5 Q86 19 91 15 L96 14 Q99 6 112 0Z"
  brush.shape(quilt, palette.lit(0x35684f, haze: giant_haze))
  brush.pen.save()
  brush.pen.clip(Path2D(quilt))
  brush.pen.global_alpha = 0.4
  for x in 40..100 by 13 {
    brush.sketch("M{x} 0 q-2 14 4 28", 6.0, palette.lit(0x7c9446, haze: giant_haze))
  }

  for y in [1, 9] {
    brush.sketch("M30 {y} q28 20 44 6 q8 -1 28 -4", 3.6, palette.lit(0x1e4a48, haze: giant_haze))
  }

  brush.pen.restore()
  brush.shape(
    "M31.8 22.4 Q36 24.6 40 22.6 Q44 21.4 48 22.4 Q45 15.5 38 13 Q32 9 28.6 13.5 Q33.4 16 31.8 22.4Z",
    palette.lit(0xe8e4dc, haze: giant_haze),
  )
  brush.sketch("M34 19 q4 2 8 0 M34 15.6 q3 2 6 1", 0.2, palette.lit(0xaaa6a8, haze: giant_haze))
}

fn paint_snores(brush: Brush, minute: Minute) {
  for snore in 0..3 {
    age = F64((minute + 50 * snore) % 150) / 150.0
    (x, y, size) = (31.0 - 5.0 * age, 28.0 + 7.0 * age, 0.7 + age)
    color = Color(0xffffff).css(alpha: 0.5 * (1.0 - age))
    brush.sketch("M{x} {y} h{size} l{-size} {-size} h{size}", 0.2, color)
  }
}

fn paint_woods(brush: Brush, palette: Palette) {
  brush.shape(
    "M-3 0 V10 Q14 12 34 7 Q56 4 78 7 Q104 11 123 9 V0Z",
    palette.lit(0x2c5e4b, haze: 0.35),
  )
  var scatter = random.new(11)
  for x in -3..124 by 2 {
    crown = Vector(F64(x) + scatter.float(), 1.0 + 2.4 * scatter.float())
    brush.disc(
      crown,
      1.5 + scatter.float(),
      palette.lit(0x1f4d3c, haze: 0.1 + 0.15 * scatter.float()),
    )
  }
}

pub fn paint_ground(brush: Brush, palette: Palette) {
  brush.box(-3.0, -6.0, 126.0, 6.0, palette.lit(0x33291f))
  brush.box(-3.0, -0.7, 126.0, 0.7, palette.lit(0x6f9a48))
}
