// The game that's being played, and the best scores. Both are kept in the browser.
import json { Json }
import storage
import ./rules/festival { FieldNumber }
import ./rules/game { Game, Move }

data Weekend is Json { field: FieldNumber = 1, moves: List<Move> = [] }
data Bests is Json { stars_by_field: Map<Int, Int> = Map() }

live saved = storage.slot("weekend", Weekend {})
live bests = storage.slot("bests", Bests {})

// A save whose moves aren't legal, which has been edited by hand, starts again from Friday.
live resumed = replay(@saved.value)
live moves: List<Move> = if @resumed is none { [] } else { @saved.value.moves }

pub live field_number = @saved.value.field

pub live current = @resumed
  else replay(Weekend { field: @field_number })
  else panic("an empty field is always legal")

pub live best = @bests.value.stars_by_field.get(@field_number)

pub live has_begun = not @moves.is_empty()

// What's done can be undone until night falls.
pub live can_undo = @moves.last() is some(:pitch(_) | :turn_away | :place(_) | :take_up(_))

fn Bests.record(edit self, field: FieldNumber, stars: Int) {
  @stars_by_field[field] = max(stars, @stars_by_field.get(field) else 0)
}

fn replay(weekend: Weekend) -> Game? {
  Game(weekend.field, weekend.moves) catch _ { return none }
}

// Returns false, and changes nothing, if the move isn't legal now.
pub fn make(move: Move) -> ignorable Bool {
  weekend = Weekend { field: @field_number, moves: @moves + [move] }
  after = replay(weekend) else return false
  @saved.set(weekend)
  if after.phase == :over { @bests.change(it => it.record(weekend.field, after.stars())) }

  true
}

pub fn undo() {
  if @can_undo {
    @saved.set(Weekend { field: @field_number, moves: @moves[..@moves.size - 1] })
  }
}

pub fn start(field: FieldNumber) { @saved.set(Weekend { field }) }
