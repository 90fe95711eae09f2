// Three steps east from (5, 4) to (35, 4), with a rope across the second. That takes 2.15 seconds.
const walk = [
  Step { from: 0, to: 2, ropes: 0, length: 10 },
  Step { from: 2, to: 4, ropes: 1, length: 10 },
  Step { from: 4, to: 6, ropes: 0, length: 10 },
]

fn x_at(seconds: F64) -> F64? {
  walker_at(walk, seconds).map(walker => walker.spot.x.round())
}

test "a walker goes to the tap, waits, comes back and goes to bed" {
  expect [-1.0, 0.0, 1.075, 2.5, 5.49, 7.0].map(x_at) == [none, 5.0, 20.0, 35.0, 5.0, none]
}

test "a walker hops only over a rope" {
  expect walker_at(walk, 0.2)?.hop == 0.0
  expect walker_at(walk, 1.075) is some(walker) and walker.hop > 0.99
}

expect walker_at([], 1.0) is none
