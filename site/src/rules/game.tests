import random

const empty_day: List<Move> = List.filled(arrivals_per_day, Move.turn_away)
const empty_night: List<Move> = empty_day + [:nightfall, :morning]
const first_pitch = Move.pitch(Placement { column: 16, row: 5 })

test "six campers arrive each day, for three days" {
  expect Game(1, []).queue().size == 6
  expect Game(1, empty_day).phase == :evening and Game(1, empty_day).queue().is_empty()
  saturday = Game(1, empty_night)
  expect saturday.today().name == "Saturday" and saturday.queue() == Festival(1).campers[6..12]
  end = Game(1, empty_night + empty_night + empty_day + [:nightfall])
  expect end.phase == :over and end.nights == [0, 0, 0]
}

test "a move that's out of turn is refused" {
  expect Game(1, [:nightfall]) fails OutOfTurn {}
  expect Game(1, empty_day + [each(Move.turn_away, first_pitch, Move.morning)]) fails OutOfTurn {}
  expect Game(1, empty_day + [:nightfall, :nightfall]) fails OutOfTurn {}
  expect Game(1, empty_night + empty_night + empty_night) fails OutOfTurn {}
}

test "a tent belongs to the camper who was next, even after one is turned away" {
  game = Game(1, [:turn_away, first_pitch])
  expect game.guests == [Festival(1).campers[1]]
  expect game.camp.site.tents.map(tent => tent.shape) == [game.guests[0].shape]
}

test "a tent stands where it was pitched, and faces the same way" {
  placement = Placement { column: 16, row: 5, turns: each(0..4) }
  expect Game(1, [:pitch(placement)]).camp.site.tents == [Tent(:dome, placement)]
}

// A day's moves, with the rest of its campers sent away.
fn until_night(moves: [Move]) -> List<Move> { moves + empty_day[moves.size..] + [:nightfall] }

fn scores(friday: [Move], sunday: [Move]) -> List<Int> {
  Game(1, until_night(friday) + [:morning] + empty_night + until_night(sunday)).nights
}

test "each night is scored in its own wind, and only by those who stayed" {
  // Jun's dome has a hold of 16, against pulls of 8, 12 and 20.
  expect scores([:pitch(Placement { column: 19, row: 4 })], []) == [5, 3, 0]
}

test "a tent that was blown flat is up again for the next night" {
  // Wren's ridge tent has a hold of 8, against pulls of 8, 12 and 12.
  friday: List<Move> = [:turn_away, :pitch(Placement { column: 15, row: 3 })]
  expect scores(friday, []) == [3, 0, 0]

  // Behind Dev, who flaps, Wren is snug on Sunday, with one rope to step over.
  expect scores(friday, [:pitch(Placement { column: 15, row: 8 })]) == [3, 0, 4 + 3]
}

test "a rope right across a door costs a star" {
  // The wedge's door is in its west wall, and one of its ropes runs along that wall to a tree.
  game = Game(44, [
    :pitch(Placement { column: 27, row: 13, turns: 2 }),
    :pitch(Placement { column: 19, row: 7, turns: 3 }),
    :pitch(Placement { column: 30, row: 9, turns: 1 }),
  ])

  review = reviews.review_all(game.camp, game.today().wind)[2]
  expect review.sleep() == :flapping
  expect (review.ropes, review.stars()) == (1, 2)
}

test "a camper goes round a peg, even if the way round is to its south" {
  // The only clear way from the third tent is between its peg at (10, 130) and the bell tent.
  game = Game(115, [
    :pitch(Placement { column: 3, row: 16 }),
    :pitch(Placement { column: 26, row: 14, turns: 1 }),
    :pitch(Placement { column: 2, row: 10 }),
  ])

  expect game.camp.routes[2].ropes == 0
}

test "two tents can't share a pitch" {
  expect Game(1, [first_pitch, first_pitch]) fails camp.Obstacle.tent(0)
}

test "no two campers have the same name" (number: FieldNumber) {
  expect Set.of(Festival(number).campers.map(camper => camper.name)).size == 18
}

fn place(kind: Kind, column: tents.Column, row: tents.Row) -> Move {
  :place(Placing { kind, column, row })
}

fn supply(moves: [Move]) -> List<Int> {
  game = Game(1, moves)
  Kind.all.map(kind => game.gear_left(kind))
}

test "each day brings one of each piece, and what isn't used is kept" {
  expect supply([]) == [1, 1, 1] and supply(empty_day + [:nightfall]) == [1, 1, 1]
  expect supply(empty_night) == [2, 2, 2] and supply(empty_night + empty_night) == [3, 3, 3]
  expect supply([place(:board, 1, 1)]) == [1, 0, 1]
  expect supply([place(:stake, 1, 1)] + empty_night + [place(:windbreak, 2, 2)]) == [1, 2, 1]
}

test "no more can be placed than the days have brought" {
  (kind, day) = (each(Kind.all), each(0..3))
  var moves = List<Move>()
  for _ in 0..day { moves += empty_night }
  for row in 0..=day { moves.push(place(kind, 1, row + 1)) }
  game = Game(1, moves)
  expect game.camp.site.gear.size == day + 1 and not game.can_place(kind)
  expect Game(1, moves + [place(kind, 1, 10)]) fails NoneLeft {}
}

test "gear takes no camper's turn, and can be placed until nightfall" {
  stake = place(:stake, 9, 5)
  expect Game(1, [stake]).queue() == Game(1, []).queue()
  expect Game(1, empty_day + [stake]).phase == :evening
  expect Game(1, empty_day).can_place(:stake)
  for night in [empty_day + [:nightfall], empty_night + empty_night + empty_day + [:nightfall]] {
    expect not Game(1, night).can_place(:stake)
    expect Game(1, night + [stake]) fails OutOfTurn {}
  }
}

test "gear counts from the night after it's placed, for the rest of the weekend" {
  // Alone, Jun's dome earns 5, 3 and 0. The board leaves a rope loose, and the stake saves Sunday.
  jun = Move.pitch(Placement { column: 13, row: 7 })
  (friday, rest) = (until_night([jun]) + [:morning], empty_night + until_night([]))
  expect Game(1, friday + [place(:board, 12, 9)]).nights == [5]
  expect Game(1, [place(:board, 12, 9)] + friday).nights == [3]
  expect Game(1, friday + [place(:stake, 9, 5)] + rest).nights == [5, 3, 3]
}

test "a piece that's taken up goes back to the supply, to be placed at once or on a later day" {
  kind = each(Kind.all)
  moves = [place(kind, 1, 1), :take_up(0)]
  expect supply(moves) == [1, 1, 1] and supply(moves + empty_night) == [2, 2, 2]
  expect supply([place(kind, 1, 1)] + empty_night + [:take_up(0)]) == [2, 2, 2]
  expect Game(1, moves + [place(kind, 1, 2)]).gear_left(kind) == 0
  expect Game(1, moves + [place(kind, 1, 2), place(kind, 1, 4)]) fails NoneLeft {}
}

test "taking up has no limit, uses no camper's turn, and can be done until nightfall" {
  stake = place(:stake, 9, 5)
  over_and_over = List.filled(500, [stake, :take_up(0)]).flat_map(moves => moves)
  expect Game(1, over_and_over).queue() == Game(1, []).queue()
  expect Game(1, [stake]).can_take_up() and Game(1, [stake] + empty_day).can_take_up()
  expect Game(1, [stake] + empty_day + [:take_up(0)]).phase == :evening
  for night in [empty_day + [:nightfall], empty_night + empty_night + empty_day + [:nightfall]] {
    expect not Game(1, [stake] + night).can_take_up()
    expect Game(1, [stake] + night + [:take_up(0)]) fails OutOfTurn {}
  }
}

test "only a piece that's on the field can be taken up" {
  stake = place(:stake, 9, 5)
  expect not Game(1, [first_pitch]).can_take_up()
  expect Game(1, [first_pitch, :take_up(0)]) fails NoSuchPiece {}
  expect Game(1, [stake, :take_up(1)]) fails NoSuchPiece {}
  expect Game(1, [stake, :take_up(0), :take_up(0)]) fails NoSuchPiece {}
}

test "taking up a piece changes the nights to come, and none that's already scored" {
  // With the board at its door, Jun's dome earns 3 on Friday. Without it, it earns 5, 3 and 0.
  boarded = [place(:board, 12, 9)] + until_night([:pitch(Placement { column: 13, row: 7 })])
  expect Game(1, boarded + [:morning, :take_up(0)]).nights == [3]
  expect Game(1, [place(:board, 12, 9), :take_up(0)] + boarded[1..]).nights == [5]

  // A stake would have saved Sunday.
  saturday = [place(:stake, 9, 5)] + boarded[1..] + [:morning] + empty_night
  expect Game(1, saturday + until_night([])).nights == [5, 3, 3]
  expect Game(1, saturday + [:take_up(0)] + until_night([])).nights == [5, 3, 0]
}

// Everything is near the middle of the field, so that the gear has ropes and routes to disturb.
fn random_move(edit rng: random.Rng, pieces: Size) -> Move {
  (column, row) = (rng.between(8, 24), rng.between(4, 18))
  match rng.below(10) {
    0..=2 => :pitch(Placement { column, row, turns: rng.below(4) })
    3..=6 =>
      :place(Placing { kind: Kind.all[rng.below(3)], column, row, is_turned: rng.chance(0.5) })
    7 if pieces > 0 => :take_up(rng.below(pieces))
    else => [Move.turn_away, Move.nightfall, Move.morning][rng.below(3)]
  }
}

test "after any taking up, the camp is that of a weekend in which the piece was never placed" {
  set_time_limit(2m)
  var rng = random.new(each(0..6))
  number = rng.between(1, 9999)

  // `plain` has the same moves, but for each taking up and the placing that it reversed.
  var moves = List<Move>(), plain = List<Move>(), game = Game(number, []), taken = 0
  while game.phase != :over {
    move = random_move(edit rng, game.camp.site.gear.size)
    if move is :take_up(index) and not game.is_dark() {
      gone = game.camp.site.gear[index]
      plain.retain(it => not (it is :place(placing) and Piece(placing) == gone))
      game = Game(number, moves + [move])
      expect game.camp == Game(number, plain).camp
      taken += 1
    } else {
      game = Game(number, moves + [move]) catch _ { continue }
      plain.push(move)
    }

    moves.push(move)
    for kind in Kind.all {
      out = plain.count(it => it is :place(placing) and placing.kind == kind)
      expect out + game.gear_left(kind) == 1 + moves.count(it => it is :morning)
    }
  }

  expect taken > 0
}
