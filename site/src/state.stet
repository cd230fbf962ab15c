// The game that's being played. Only the week's number and the moves are saved, and the game is
// replayed from them, so no saved text can put it in a state that the rules couldn't reach.
import json { Json }
import storage
import ./rules/game { Game, Move }
import ./script/deal { deal }

data Save { week: Int = 1, moves: List<Move> = [] }
Save is Json

live save = storage.slot("everything-you-didnt-say", Save {})

pub live week = @save.value.week
pub live progress = (@week, @save.value.moves.size)
pub live current = replay(@save.value)

fn replay(saved: Save) -> Game {
  var game = Game(deal(saved.week))
  for move in saved.moves { _ = game.play(move) }
  game
}

// If another tab has moved on meanwhile, the player was answering a card that has gone. Then
// nothing is saved, and this tab catches up.
fn replace_shown(next: Save) {
  shown = copy @save.value
  @save.change(it => if it == shown { it = next })
}

pub fn play(move: Move) {
  var trial = copy @current
  if trial.play(move) {
    replace_shown(Save { week: @week, moves: @save.value.moves + [move] })
  }
}

pub fn start_week(number: Int) { replace_shown(Save { week: number }) }
