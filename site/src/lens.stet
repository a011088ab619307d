// The giant's lenses, and the shape that each has once it's on a pole.
import ./arc { Arc }
import ./optics { Share }
import ./vector { Vector }

// `width` is in meters, and `index` is the glass's refractive index. `wedge` is how many meters
// thicker the west edge is than the east, and `clarity` is what the tint of each face lets through.
pub table Lens | label: Str       | width: Int | index: F64 | wedge: F64 | clarity: Share {
  left_reader  | "Left reader"    | 20         | 1.5        | 0.0        | 1000
  right_reader | "Right reader"   | 20         | 1.5        | 0.0        | 1000
  monocle      | "Monocle"        | 24         | 1.7        | 0.0        | 1000
  east_moon    | "East half-moon" | 16         | 1.7        | -7.0       | 1000
  west_moon    | "West half-moon" | 16         | 1.7        | 7.0        | 1000
  smoked       | "Smoked glass"   | 14         | 1.5        | 0.0        | 700
}

// However a lens is ground or tilted, its glass stays within this many meters of its pivot.
pub fn Lens.swing(self) -> Int {
  @width / 2 + (if @wedge == 0.0 { 1 } else { 2 })
}

pub const first_place = 10
pub const last_place = 110
pub const lowest = 23
pub const highest = 46
pub const steepest = 90
pub const hollowest = -60
pub const roundest = 100

// Meters from the town's east end, and meters above the ground.
pub type Place = Int where first_place <= it <= last_place
pub type Height = Int where lowest <= it <= highest

// Degrees. At 0 a lens lies flat and faces the noon sun, and below 0 it faces east.
pub type Tilt = Int where -steepest <= it <= steepest

// At 0 both faces are flat. Above that they bulge, and below it they're hollow.
pub type Curve = Int where hollowest <= it <= roundest

// One lens on its pole.
pub data Mount { key lens: Lens, place: Place, height: Height, tilt: Tilt = 0, curve: Curve = 30 }

const thinnest_glass = 0.5

// How far each face of the roundest lens bulges, as a part of its width.
const fullest_bulge = 0.15

pub fn Mount.pivot(self) -> Vector { Vector(F64(@place), F64(@height)) }

// The direction that the lens faces.
pub fn Mount.axis(self) -> Vector { Vector.leaning(F64(@tilt)) }

// Light crosses the two faces. The two rims are brass, and stop it.
pub data Glass { front: Arc, west_rim: Arc, back: Arc, east_rim: Arc }

pub fn Mount.glass(self) -> Glass {
  bulge = fullest_bulge * F64(@lens.width) * F64(@curve) / F64(roundest)
  rim = thinnest_glass + 2.0 * max(-bulge, 0.0)
  axis = @axis()
  to_east = axis.turned() * (F64(@lens.width) / 2.0)
  (east, west) = (@pivot() + to_east, @pivot() - to_east)
  east_half = axis * ((rim + max(-@lens.wedge, 0.0)) / 2.0)
  west_half = axis * ((rim + max(@lens.wedge, 0.0)) / 2.0)
  Glass {
    front: Arc(east + east_half, west + west_half, bulge: bulge),
    west_rim: Arc(west + west_half, west - west_half),
    back: Arc(west - west_half, east - east_half, bulge: bulge),
    east_rim: Arc(east - east_half, east + east_half),
  }
}

pub fn Glass.outline(self) -> List<Vector> { @front.points(24) + @back.points(24) }
