// The colors of the hour.
import ../sun { Minute, sunrise, sunset }

pub data Color { red: F64, green: F64, blue: F64 }
pub Color is vector

pub fn Color.new(hex: Int) -> Color {
  Color { red: F64(hex >> 16), green: F64((hex >> 8) & 0xff), blue: F64(hex & 0xff) }
}

pub fn Color.mixed(self, other: Color, part: F64) -> Color { self + (other - self) * part }

pub fn Color.css(self, alpha: F64 = 1.0) -> Text {
  "rgb({@red.to_fixed(0)} {@green.to_fixed(0)} {@blue.to_fixed(0)} / {alpha.to_fixed(3)})"
}

// `gloom` is 0 in broad day, and 1 would be the dead of night.
pub data Palette { zenith: Color, horizon: Color, gloom: F64 }

// Each is for a number of minutes after sunrise, or before sunset.
const key_palettes = [
  (0, Palette { zenith: Color(0x11122e), horizon: Color(0x7c3f62), gloom: 0.72 }),
  (60, Palette { zenith: Color(0x242a5e), horizon: Color(0xdd7666), gloom: 0.45 }),
  (130, Palette { zenith: Color(0x2b4585), horizon: Color(0xe59a80), gloom: 0.24 }),
  (230, Palette { zenith: Color(0x24599f), horizon: Color(0x8db4cf), gloom: 0.05 }),
  (420, Palette { zenith: Color(0x1f5fae), horizon: Color(0x7dbbdd), gloom: 0.0 }),
]

pub fn Palette.at(minute: Minute) -> Palette {
  age = min(minute - sunrise, sunset - minute)
  next = max(key_palettes.partition_point(entry => entry.0 < age), 1)
  ((from, earlier), (to, later)) = (key_palettes[next - 1], key_palettes[next])
  part = F64(age - from) / F64(to - from)
  Palette {
    zenith: earlier.zenith.mixed(later.zenith, part),
    horizon: earlier.horizon.mixed(later.horizon, part),
    gloom: earlier.gloom + (later.gloom - earlier.gloom) * part,
  }
}

// How a color looks at this hour. `haze` fades it into the distance.
pub fn Palette.lit(self, hex: Int, haze: F64 = 0.0) -> Text {
  air = @zenith.mixed(@horizon, 0.3)
  Color(hex).mixed(Color(0x1a1533), @gloom).mixed(air, haze).css()
}

expect Palette.at(sunrise) == Palette.at(sunset)
expect Palette.at(sun.noon).lit(0x102030) == "rgb(16 32 48 / 1.000)"
