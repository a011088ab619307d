fn glass_of(lens: Lens, curve: Curve) -> Glass {
  Mount { lens, place: 50, height: 30, curve }.glass()
}

fn thicknesses(glass: Glass) -> List<Text> {
  [
    (glass.east_rim.to - glass.east_rim.from).length().to_fixed(2),
    (glass.front.middle - glass.back.middle).length().to_fixed(2),
    (glass.west_rim.to - glass.west_rim.from).length().to_fixed(2),
  ]
}

test "a lens is thickest in the middle if it bulges, and at its rims if it's hollow" {
  expect thicknesses(glass_of(:monocle, 100)) == ["0.50", "7.70", "0.50"]
  expect thicknesses(glass_of(:monocle, 0)) == ["0.50", "0.50", "0.50"]
  expect thicknesses(glass_of(:monocle, -50)) == ["4.10", "0.50", "4.10"]
}

test "a half-moon is thick on the side that it's named for" {
  expect thicknesses(glass_of(:east_moon, 0)) == ["7.50", "4.00", "0.50"]
  expect thicknesses(glass_of(:west_moon, 0)) == ["0.50", "4.00", "7.50"]
}

test "every lens, at every curve, stays within its swing and keeps its faces apart" {
  for lens in Lens.all {
    for curve in hollowest..=roundest {
      glass = glass_of(lens, curve)
      expect glass.outline().all(point => (point - Vector(50.0, 30.0)).length() < F64(lens.swing()))
      expect glass.front.points(24).all(point => point.y > 30.0)
      expect glass.back.points(24).all(point => point.y < 30.0)
    }
  }
}
