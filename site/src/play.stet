// The game that's being played.
import ./rules/festival { FieldNumber }
import ./rules/game { Game, Move }

pub const field_number: FieldNumber = 1

var moves: List<Move> = []

pub live current = Game(field_number, @moves) catch _ { panic("only legal moves are kept") }

// Returns false, and changes nothing, if the move isn't legal now.
pub fn make(move: Move) -> ignorable Bool {
  _ = Game(field_number, @moves + [move]) catch _ { return false }
  @moves.push(move)
  true
}
