import ./tents { Placement, Shape, Tent }

const westerly = Wind { from: :west, force: :gale }

fn outline_of(
  shape: Shape,
  column: tents.Column,
  row: tents.Row,
  turns: tents.QuarterTurns = 0,
) -> Outline {
  Tent(shape, Placement { column, row, turns }).outline
}

test "the wind picks up again behind a tent, and is untouched in front of it" {
  // The pyramid covers columns 9 to 11.
  exposures = [8, 12, 13, 21, 22].map(
    column => westerly.exposure([outline_of(:pyramid, 10, 10)], 10 * grid.columns + column)
  )
  expect exposures == [10, 0, 1, 9, 10]
}

test "a tunnel tent catches half as much wind end on" {
  expect westerly.pull([], outline_of(:tunnel, 10, 10)) == 6 * 4
  expect westerly.pull([], outline_of(:tunnel, 10, 10, turns: 1)) == 3 * 4
}

test "each night's wind pulls harder" {
  pulls = Force.all.map(force => Wind { from: :west, force }.pull([], outline_of(:pyramid, 10, 10)))
  expect pulls == [3 * 2, 3 * 3, 3 * 4]
}

test "a diagonal wind meets two walls" {
  expect Wind { from: :northwest, force: :gale }.pull([], outline_of(:pyramid, 10, 10)) == 14
}

test "the fence is no shelter" { expect westerly.pull([], outline_of(:pyramid, 1, 10)) == 12 }

test "a neighbor shelters a tent only from upwind, and better from close by" {
  pulls = [7, 2, 13].map(
    column => westerly.pull([outline_of(:pyramid, column, 10)], outline_of(:pyramid, 10, 10))
  )
  expect pulls == [0, 6, 12]
}

test "one more tent never makes the wind worse" (
  wind: Wind,
  shape: Shape,
  a: Placement,
  b: Placement,
) {
  (mine, first, second) =
    (outline_of(:dome, 15, 10), Tent(shape, a).outline, Tent(shape, b).outline)
  expect wind.pull([first, second], mine) <= wind.pull([first], mine)
}
