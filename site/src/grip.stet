// What the pointer has hold of, and what dragging that does to a lens.
import ./lens {
  Curve, Mount, Tilt, first_place, highest, hollowest, last_place, lowest, roundest, steepest,
}
import ./vector { Vector }

pub type Part = glass | east_handle | west_handle | curve_knob

// A part is held at `offset` from its center, so that it doesn't jump when it's picked up.
pub data Grip { part: Part, offset: Vector }

// The knob slides along the lens's axis. This is where it is for a flat lens, in meters.
const flat_knob = 6.0
const meters_per_curve = 0.05

// How large the knob and the handles are painted.
pub const knob_radius = 1.25

pub fn knob_at(mount: Mount, curve: Curve) -> Vector {
  mount.pivot() + mount.axis() * (flat_knob + meters_per_curve * F64(curve))
}

// The two handles that tilt a lens, the east one first.
pub fn handles(mount: Mount) -> (Vector, Vector) {
  to_east = mount.axis().turned() * (F64(mount.lens.width) / 2.0 + 1.6)
  (mount.pivot() + to_east, mount.pivot() - to_east)
}

// The handle or knob that's under a point, or within `reach` meters. Only a selected lens has
// those.
pub fn on_handles(mount: Mount, point: Vector, reach: F64) -> Grip? {
  (east, west) = handles(mount)
  knob = knob_at(mount, mount.curve)
  radius = max(reach, knob_radius)
  if (point - east).length() <= radius { return Grip { part: :east_handle, offset: point - east } }
  if (point - west).length() <= radius { return Grip { part: :west_handle, offset: point - west } }
  if (point - knob).length() > min(radius, (point - mount.pivot()).length()) { return none }
  Grip { part: :curve_knob, offset: point - knob }
}

pub fn on_glass(mount: Mount, point: Vector, reach: F64) -> Grip? {
  offset = point - mount.pivot()
  is_within_rims = mount.axis().cross(offset).abs() <= F64(mount.lens.width) / 2.0
  depth = mount.axis().dot(offset).abs()
  is_within_faces = mount.glass().outline().any(it => mount.axis().dot(it - mount.pivot()) >= depth)
  if is_within_rims and (is_within_faces or depth <= 2.0 + reach) {
    Grip { part: :glass, offset }
  } else {
    none
  }
}

pub fn Grip.dragged(self, mount: Mount, point: Vector) -> Mount {
  center = point - @offset
  arm = center - mount.pivot()
  match @part {
    :glass => Mount {
      ..mount,
      place: center.x.round().to_int_clamped(first_place, last_place),
      height: center.y.round().to_int_clamped(lowest, highest),
    }
    :east_handle => Mount { ..mount, tilt: tilt_toward(mount, -arm.turned()) }
    :west_handle => Mount { ..mount, tilt: tilt_toward(mount, arm.turned()) }
    :curve_knob => {
      curve = (arm.dot(mount.axis()) - flat_knob) / meters_per_curve
      Mount { ..mount, curve: curve.round().to_int_clamped(hollowest, roundest) }
    }
  }
}

// A lens with no wedge is the same either way up, so it can be spun right round.
fn tilt_toward(mount: Mount, axis: Vector) -> Tilt {
  upward = if axis.y < 0.0 and mount.lens.wedge == 0.0 { -axis } else { axis }
  upward.lean().round().to_int_clamped(-steepest, steepest)
}
