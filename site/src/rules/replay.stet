// Picks a week up from its saved moves.
import ./game { Game, Move }
import ./laws
import ./week { Week }

pub data Replay { game: Game, moves_made: Size }

// Stops just before any move that the rules refuse.
pub fn replay(week: Week, moves: [Move]) -> Replay {
  // A week is only cut short at a move that really can't be made.
  claim result.moves_made <= moves.size and result.game.week == week
  claim if moves.get(result.moves_made) is some(next) { not laws.is_allowed(result.game, next) }

  var game = Game(week)
  for at, move in moves {
    if not game.play(move) { return Replay { game, moves_made: at } }
  }

  Replay { game, moves_made: moves.size }
}
