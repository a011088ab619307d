import ../lens { Mount }
import ../town { Building }

fn shows(camera: Camera, point: Vector) -> Bool {
  offset = point - camera.corner
  -1e-9 <= offset.x <= camera.width + 1e-9 and -1e-9 <= offset.y <= camera.height() + 1e-9
}

test "a close shot has the roof and the lens in it, and nothing past the scenery's edge" (
  mount: Mount,
  building: Building,
) {
  spot = Vector(building.middle(), building.ridge)
  camera = Camera.framing(spot, mount.pivot())
  expect shows(camera, spot) and shows(camera, mount.pivot())
  expect shows(whole_town, camera.point_at(0.0, 1.0))
    and shows(whole_town, camera.point_at(1.0, 0.0))
}
