const empty_day: List<Move> = List.filled(arrivals_per_day, Move.turn_away)
const empty_night: List<Move> = empty_day + [:nightfall, :morning]
const first_pitch = Move.pitch(Placement { column: 16, row: 5 })

test "six campers arrive each day, for three days" {
  expect Game(1, []).queue().size == 6
  expect Game(1, empty_day).phase == :evening and Game(1, empty_day).queue().is_empty()
  saturday = Game(1, empty_night)
  expect saturday.today().name == "Saturday" and saturday.queue() == Festival(1).campers[6..12]
  end = Game(1, empty_night + empty_night + empty_day + [:nightfall])
  expect end.phase == :over and end.nights == [0, 0, 0]
}

test "a move that's out of turn is refused" {
  expect Game(1, [:nightfall]) fails OutOfTurn {}
  expect Game(1, empty_day + [each(Move.turn_away, first_pitch, Move.morning)]) fails OutOfTurn {}
  expect Game(1, empty_day + [:nightfall, :nightfall]) fails OutOfTurn {}
  expect Game(1, empty_night + empty_night + empty_night) fails OutOfTurn {}
}

test "a tent belongs to the camper who was next, even after one is turned away" {
  game = Game(1, [:turn_away, first_pitch])
  expect game.guests == [Festival(1).campers[1]]
  expect game.camp.site.tents.map(tent => tent.shape) == [game.guests[0].shape]
}

test "a tent stands where it was pitched, and faces the same way" {
  placement = Placement { column: 16, row: 5, turns: each(0..4) }
  expect Game(1, [:pitch(placement)]).camp.site.tents == [Tent(:dome, placement)]
}

// A day's moves, with the rest of its campers sent away.
fn until_night(moves: [Move]) -> List<Move> { moves + empty_day[moves.size..] + [:nightfall] }

fn scores(friday: [Move], sunday: [Move]) -> List<Int> {
  Game(1, until_night(friday) + [:morning] + empty_night + until_night(sunday)).nights
}

test "each night is scored in its own wind, and only by those who stayed" {
  // Jun's dome has a hold of 16, against pulls of 8, 12 and 20.
  expect scores([:pitch(Placement { column: 19, row: 4 })], []) == [5, 3, 0]
}

test "a tent that was blown flat is up again for the next night" {
  // Wren's ridge tent has a hold of 8, against pulls of 8, 12 and 12.
  friday: List<Move> = [:turn_away, :pitch(Placement { column: 15, row: 3 })]
  expect scores(friday, []) == [3, 0, 0]

  // Behind Dev, who flaps, Wren is snug on Sunday, with one rope to step over.
  expect scores(friday, [:pitch(Placement { column: 15, row: 8 })]) == [3, 0, 4 + 3]
}

test "a rope right across a door costs a star" {
  // The wedge's door is in its west wall, and one of its ropes runs along that wall to a tree.
  game = Game(44, [
    :pitch(Placement { column: 27, row: 13, turns: 2 }),
    :pitch(Placement { column: 19, row: 7, turns: 3 }),
    :pitch(Placement { column: 30, row: 9, turns: 1 }),
  ])

  review = reviews.review_all(game.camp, game.today().wind)[2]
  expect review.sleep() == :flapping
  expect (review.ropes, review.stars()) == (1, 2)
}

test "a camper goes round a peg, even if the way round is to its south" {
  // The only clear way from the third tent is between its peg at (10, 130) and the bell tent.
  game = Game(115, [
    :pitch(Placement { column: 3, row: 16 }),
    :pitch(Placement { column: 26, row: 14, turns: 1 }),
    :pitch(Placement { column: 2, row: 10 }),
  ])

  expect game.camp.routes[2].ropes == 0
}

test "two tents can't share a pitch" {
  expect Game(1, [first_pitch, first_pitch]) fails camp.Obstacle.tent(0)
}

test "no two campers have the same name" (number: FieldNumber) {
  expect Set.of(Festival(number).campers.map(camper => camper.name)).size == 18
}

fn place(kind: Kind, column: tents.Column, row: tents.Row) -> Move {
  :place(Placing { kind, column, row })
}

fn supply(moves: [Move]) -> List<Int> {
  game = Game(1, moves)
  Kind.all.map(kind => game.gear_left(kind))
}

test "each day brings one of each piece, and what isn't used is kept" {
  expect supply([]) == [1, 1, 1] and supply(empty_day + [:nightfall]) == [1, 1, 1]
  expect supply(empty_night) == [2, 2, 2] and supply(empty_night + empty_night) == [3, 3, 3]
  expect supply([place(:board, 1, 1)]) == [1, 0, 1]
  expect supply([place(:stake, 1, 1)] + empty_night + [place(:windbreak, 2, 2)]) == [1, 2, 1]
}

test "no more can be placed than the days have brought" {
  (kind, day) = (each(Kind.all), each(0..3))
  var moves = List<Move>()
  for _ in 0..day { moves += empty_night }
  for row in 0..=day { moves.push(place(kind, 1, row + 1)) }
  game = Game(1, moves)
  expect game.camp.site.gear.size == day + 1 and not game.can_place(kind)
  expect Game(1, moves + [place(kind, 1, 10)]) fails NoneLeft {}
}

test "gear takes no camper's turn, and can be placed until nightfall" {
  stake = place(:stake, 9, 5)
  expect Game(1, [stake]).queue() == Game(1, []).queue()
  expect Game(1, empty_day + [stake]).phase == :evening
  expect Game(1, empty_day).can_place(:stake)
  for night in [empty_day + [:nightfall], empty_night + empty_night + empty_day + [:nightfall]] {
    expect not Game(1, night).can_place(:stake)
    expect Game(1, night + [stake]) fails OutOfTurn {}
  }
}

test "gear counts from the night after it's placed, for the rest of the weekend" {
  // Alone, Jun's dome earns 5, 3 and 0. The board leaves a rope loose, and the stake saves Sunday.
  jun = Move.pitch(Placement { column: 13, row: 7 })
  (friday, rest) = (until_night([jun]) + [:morning], empty_night + until_night([]))
  expect Game(1, friday + [place(:board, 12, 9)]).nights == [5]
  expect Game(1, [place(:board, 12, 9)] + friday).nights == [3]
  expect Game(1, friday + [place(:stake, 9, 5)] + rest).nights == [5, 3, 3]
}
