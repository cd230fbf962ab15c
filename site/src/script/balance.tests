// Plays whole weeks in different styles, to check that the game rewards thought.
import ../rules/game { Game, Move, quiet_word_goodwill }
import ../rules/ledger { capacity }
import ../rules/lump { Remark }
import ./deal { deal }

type Style = blunt | silent | thoughtful

fn worth(game: Game, remark: Remark) -> Int {
  lump = game.ledger.lump_with(remark.id) else return -9
  remark.slight.units + 2 * quiet_word_goodwill(lump.hardness(game.day))
}

fn choose(game: Game, style: Style) -> Move {
  match (game.phase, style) {
    (:choosing(_), :blunt) => :speak
    (:choosing(_), :silent) => :swallow
    (:choosing(slight), :thoughtful) => {
      fits = game.ledger.filling(slight.gripe.subject) + slight.units <= capacity
      if fits or game.goodwill(slight.culprit) <= slight.barb { :swallow } else { :speak }
    }
    (:evening, :thoughtful) => {
      best = game.ledger.held().max_by(remark => worth(game, remark)) else return :carry_on
      :confide(best.id)
    }
    else => :carry_on
  }
}

fn survives(week: Int, style: Style) -> Bool {
  var game = Game(deal(week))
  while not game.is_over() { expect game.play(choose(game, style)) }
  game.phase == :survived
}

fn weeks_survived(style: Style) -> Int {
  List.filled_by(50, at => at + 1).count(week => survives(week, style))
}

test "the first week can be survived, but not by always speaking or always swallowing" {
  expect Style.all.filter(style => survives(1, style)) == [:thoughtful]
}

test "so can most shuffled weeks" {
  expect weeks_survived(:blunt) == 0
  expect weeks_survived(:silent) <= 12
  expect weeks_survived(:thoughtful) >= 30
}
