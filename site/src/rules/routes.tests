fn step(from: Cell, to: Cell, ropes: Size = 0, length: u8 = 10) -> Step {
  Step { from: grid.stance_in(from, :north), to: grid.stance_in(to, :north), ropes, length }
}

test "a long way round beats one rope" {
  around: List<Step> = [step(0, 1), step(1, 2), step(2, 3), step(3, 9)]
  route = best_routes([step(0, 9, ropes: 1)] + around, 9)[0]
  expect route == Route { steps: around, ropes: 0, length: 40 }
}

test "with as many ropes either way, the shorter way wins" {
  long: List<Step> = [step(0, 1, ropes: 2), step(1, 9, length: 14)]
  short: List<Step> = [step(0, 2, ropes: 1), step(2, 9, ropes: 1)]
  route = best_routes(each(long + short, short + long), 9)[0]
  expect route == Route { steps: short, ropes: 2, length: 20 }
}

test "there's no route from a cell that's cut off" {
  routes = best_routes([step(0, 1), step(1, 0)], 9)
  expect routes[0] is none
  expect routes[grid.stance_in(9, each(grid.Side.all))] == Route {}
}
