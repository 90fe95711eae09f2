test "every field has three rising winds, the same tents, and a muddy tap that's clear of trees" {
  set_time_limit(2m)
  for number in 1..=field_count {
    plan = Festival(number)
    winds = plan.days.map(day => day.wind)
    expect winds.map(wind => wind.force) == [:breeze, :gusts, :gale]
    swings = [1, 2].map(day => (Int(winds[day].from) - Int(winds[day - 1].from)).floor_mod(8))
    expect swings is [1, 1] | [7, 7]

    shapes = plan.campers.map(camper => camper.shape)
    expect Shape.all.map(shape => shapes.count(it => it == shape)) == [2, 3, 4, 4, 3, 2]
    expect shapes[..6].has(:bell) and shapes[6..12].has(:bell)

    ground = plan.field
    expect ground.soil_at(grid.middle(ground.tap)) == :mud
    expect ground.paving.center() == grid.middle(ground.tap)
    expect ground.trees.all(tree => tree.roots.is_clear_of(ground.paving))
  }
}
