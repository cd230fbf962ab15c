// Picks a week up from its saved moves.
import ./game { Game, Move }
import ./week { Week }

pub data Replay { game: Game, moves_made: Size }

// Stops just before any move that the rules refuse.
pub fn replay(week: Week, moves: [Move]) -> Replay {
  var game = Game(week)
  for at, move in moves {
    if not game.play(move) { return Replay { game, moves_made: at } }
  }

  Replay { game, moves_made: moves.size }
}
