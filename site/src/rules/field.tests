test "the soil is that of the top patch, or else grass" {
  field = Field(Point(15, 15), patches: [
    Patch { center: Point(100, 100), radius: 25, soil: :clay },
    Patch { center: Point(120, 100), radius: 15, soil: :mud },
  ])

  soils = [70, 80, 110, 130, 140].map(x => field.soil_at(Point(x, 100)))
  expect soils == [:grass, :clay, :mud, :mud, :grass]
}

test "the paving is three cells across, and a tree's roots are two" {
  field = Field(Point(105, 55), trees: [Tree(Point(200, 100))])
  expect (field.paving.low, field.paving.high) == (Point(90, 40), Point(120, 70))
  expect (field.trees[0].roots.low, field.trees[0].roots.high) == (Point(190, 90), Point(210, 110))
}

test "a generated field has three trees, clear of the tap and of each other" (seed: u32) {
  var rng = random.new(seed)
  field = generate(edit rng)
  expect field.trees.size == 3
  for index, tree in field.trees {
    expect grid.is_grid_point(tree.trunk)
    expect tree.roots.is_clear_of(field.paving)
    expect field.trees[..index].all(other => other.roots.is_clear_of(tree.roots))
  }
}
