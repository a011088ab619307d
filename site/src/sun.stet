// The sun crosses the sky at a steady pace, and its rays are parallel.
import ./optics { Heading, Sparks }
import ./vector { Vector }

pub const sunrise = 5 * 60
pub const noon = 12 * 60
pub const sunset = 19 * 60

// Minutes since midnight.
pub type Minute = Int where sunrise <= it <= sunset

// The day is worked out in ticks, each of this many minutes.
pub const tick = 2

// Warmth is what the page counts in. One is what a meter of full sunlight brings in a minute.
pub const sparks_per_warmth = 1000

pub const rays_per_meter = 5

// What a meter of full sunlight brings in one tick.
pub const full_sun = sparks_per_warmth * tick

// The rays cover this circle, which holds the town and every place where a lens can be.
const sky_center = Vector(60.0, 24.0)
const sky_radius = 70

pub data Ray { origin: Vector, heading: Heading, energy: Sparks }

// Degrees from straight overhead: -90 at sunrise, and 90 at sunset.
pub fn angle_at(minute: F64) -> F64 { (minute - F64(noon)) * 180.0 / F64(sunset - sunrise) }

// When the sun stands at this angle, to the nearest minute.
pub fn minute_at(degrees: F64) -> Minute {
  (F64(noon) + degrees * F64(sunset - sunrise) / 180.0).round().to_int_clamped(sunrise, sunset)
}

// The rays of one tick, in order from east to west. A low sun is weaker, since it shines through
// more air.
pub fn rays_at(minute: F64) -> List<Ray> {
  to_sun = Vector.leaning(angle_at(minute))
  heading: Heading = -to_sun
  strength = 0.4 + 0.6 * max(to_sun.y, 0.0).sqrt()
  energy = (strength * F64(full_sun / rays_per_meter)).round().to_int_clamped(0, full_sun)
  var rays = List<Ray>()
  for i in 0..2 * sky_radius * rays_per_meter {
    aside = F64(sky_radius) - (F64(i) + 0.5) / F64(rays_per_meter)
    origin = sky_center + to_sun * (1.5 * F64(sky_radius)) + to_sun.turned() * aside
    if origin.y > 0.0 { rays.push(Ray { origin, heading, energy }) }
  }

  rays
}

// For the tick that begins at this minute, the sun is taken to stand where it is halfway through.
pub fn rays_in_tick(minute: Int) -> List<Ray> {
  if minute >= sunset { [] } else { rays_at(F64(minute) + F64(tick) / 2.0) }
}

pub fn clock(minute: Int) -> Text { "{(minute / 60).zero_pad(2)}:{(minute % 60).zero_pad(2)}" }

pub fn percent_of_day(minutes: Int) -> F64 { 100.0 * F64(minutes) / F64(sunset - sunrise) }
