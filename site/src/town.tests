import ./lens { Lens, lowest }

test "the buildings stand apart, inside the town, and below every lens" {
  for i, building in Building.all {
    expect building.west() < (Building.all.get(i + 1)?.east else town_width)
    expect Lens.all.all(each_lens => building.ridge + 0.5 < F64(lowest - each_lens.swing()))
  }
}
