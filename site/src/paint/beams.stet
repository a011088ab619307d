// The light. It's painted from the same traces that the warmth is counted from.
import browser
import ../light { Leg, Trace }
import ../sun { full_sun, rays_per_meter }
import ../vector { Vector }
import ./brush { Brush }
import ./palette { Color }

const sunlight = Color(0xffb845)
const glare = Color(0xfff0c0)

// One ray in this many is painted as a broad, faint stroke. Where those overlap, the light adds up.
const washed = 2

// One ray in this many is picked out as a line, so that the eye can follow its bends.
const picked_out = 8

// Dims whatever the sun doesn't reach directly.
pub fn paint_shadows(brush: Brush, traces: [Trace]) {
  edge = traces.map(path => path.legs[0].to)
  brush.polygon([Vector(-500.0, 0.0)] + edge + [Vector(600.0, 0.0)], "rgb(8 10 40 / 0.26)")
}

pub fn paint_beams(brush: Brush, traces: [Trace]) {
  brush.pen.save()
  brush.pen.global_composite_operation = :lighter
  brush.pen.line_cap = :butt
  for i, path in traces {
    if path.landing.lens is none or i % washed != 0 { continue }
    for leg in path.legs[1..] {
      brush.line([leg.from, leg.to], 0.8, sunlight.css(alpha: 0.09 * brightness(leg)))
    }

    if i % picked_out == 0 { pick_out(brush, path) }
  }

  brush.pen.restore()
}

fn brightness(leg: Leg) -> F64 { F64(leg.energy * rays_per_meter) / F64(full_sun) }

fn pick_out(brush: Brush, path: Trace) {
  for leg in path.legs[1..] {
    brush.line([leg.from, leg.to], 0.09, glare.css(alpha: 0.42 * brightness(leg)))
  }

  // On its way in from the sun, the ray comes into view little by little.
  arrival = path.legs[0]
  step = (arrival.from - arrival.to).unit() * 4.0
  for i in 0..5 {
    near = arrival.to + step * F64(i)
    brush.line([near, near + step], 0.09, glare.css(alpha: 0.07 * F64(5 - i)))
  }
}

// Lights up the spots where bent rays land.
pub fn paint_landings(brush: Brush, traces: [Trace]) {
  brush.pen.save()
  brush.pen.global_composite_operation = :lighter
  for i, path in traces {
    if path.landing.lens is none or i % washed != 0 { continue }
    if path.landing.surface is :sky | :rim { continue }
    strength = brightness(path.legs[path.legs.size - 1])
    brush.disc(path.landing.point, 1.2, sunlight.css(alpha: 0.024 * strength))
    brush.disc(path.landing.point, 0.45, sunlight.css(alpha: 0.12 * strength))
  }

  brush.pen.restore()
}
