// The game that's being played.
import ./rules/game { Game, Move }
import ./script/deal { deal }

pub var current = Game(deal(1))
pub var moves_made = 0

pub fn play(move: Move) {
  if @current.play(move) { @moves_made += 1 }
}
