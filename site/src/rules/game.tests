const empty_day: List<Move> = List.filled(arrivals_per_day, Move.turn_away)
const empty_night: List<Move> = empty_day + [:nightfall, :morning]
const first_pitch = Move.pitch(Placement { column: 16, row: 5 })

test "six campers arrive each day, for three days" {
  expect Game(1, []).queue().size == 6
  expect Game(1, empty_day).phase == :evening and Game(1, empty_day).queue().is_empty()
  saturday = Game(1, empty_night)
  expect saturday.today().name == "Saturday" and saturday.queue() == Festival(1).campers[6..12]
  end = Game(1, empty_night + empty_night + empty_day + [:nightfall])
  expect end.phase == :over and end.nights == [0, 0, 0]
}

test "a move that's out of turn is refused" {
  expect Game(1, [:nightfall]) fails OutOfTurn {}
  expect Game(1, empty_day + [each(Move.turn_away, first_pitch, Move.morning)]) fails OutOfTurn {}
  expect Game(1, empty_day + [:nightfall, :nightfall]) fails OutOfTurn {}
  expect Game(1, empty_night + empty_night + empty_night) fails OutOfTurn {}
}

test "a tent belongs to the camper who was next, even after one is turned away" {
  game = Game(1, [:turn_away, first_pitch])
  expect game.guests == [Festival(1).campers[1]]
  expect game.camp.site.tents.map(tent => tent.shape) == [game.guests[0].shape]
}

test "two tents can't share a pitch" {
  expect Game(1, [first_pitch, first_pitch]) fails camp.Obstacle.tent(0)
}

test "no two campers have the same name" (number: FieldNumber) {
  expect Set.of(Festival(number).campers.map(camper => camper.name)).size == 18
}
