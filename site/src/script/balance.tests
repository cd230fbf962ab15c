// Plays whole weeks in different styles, to check that the game rewards thought.
import ../rules/game { Game, Move, quiet_word_goodwill }
import ../rules/kitchen { Person, Subject }
import ../rules/ledger { capacity }
import ../rules/lump { Remark }
import ../rules/outburst { Outburst }
import ../rules/price { retort_price }
import ./deal { deal }

type Style =
  // Says every retort.
  | blunt
  // Swallows every retort, and never has a quiet word.
  | silent
  // Swallows every retort, and picks each evening's word with care.
  | tactful
  // Swallows what fits, and has a quiet word each evening.
  | thoughtful
  // Swallows what fits, and picks each evening's word with care.
  | candid
  // Says just the retorts that will get a promise, and picks each evening's word or apology with
  // care.
  | bargaining

fn worth(game: Game, remark: Remark) -> Int {
  lump = game.ledger.lump_with(remark.id) else return -9
  remark.slight.units + 2 * quiet_word_goodwill(lump.hardness(game.day))
}

// How good things would look after a quiet word or an apology. This uses only what a player can see
// that evening: the éclairs, the goodwill and tomorrow's tickets.
fn outlook(game: Game, move: Move) -> (Int, Int) {
  var trial = copy game
  expect trial.play(move)
  while trial.phase is :brink(..) | :tirade(_) { expect trial.play(:carry_on) }

  var goodwills = Person.all.map(person => trial.goodwill(person))
  if trial.day.next() is some(day) {
    for subject in Subject.all {
      if not trial.ledger.is_overfull(subject) { continue }
      ticket = trial.week.scenes(day).first_where(scene => scene.subject() == subject) else continue
      listener = ticket.speaker()
      outburst = Outburst { day, subject, listener, accusations: trial.ledger.lumps(subject) }
      goodwills[Int(listener)] += outburst.goodwill()
    }
  }

  (goodwills.sorted()[0], 2 * goodwills.sum() - trial.ledger.total_filling())
}

fn apologies(game: Game) -> List<Move> {
  game.memory.hurt_people().map(person => Move.apologize(person))
}

fn choose(game: Game, style: Style) -> Move {
  match (game.phase, style) {
    (:choosing(_), :blunt) => :speak
    (:choosing(_), :silent | :tactful) => :swallow
    (:choosing(slight), :thoughtful | :candid) => {
      fits = game.ledger.filling(slight.gripe.subject) + slight.units <= capacity
      if fits or game.goodwill(slight.culprit) <= slight.barb { :swallow } else { :speak }
    }
    (:choosing(slight), :bargaining) => if retort_price(game, slight).reaction is :promises(_) {
      :speak
    } else {
      :swallow
    }
    (:evening, :tactful | :candid | :bargaining) => {
      var moves = game.ledger.held().map(remark => Move.confide(remark.id))
      if style == :bargaining { moves += apologies(game) }
      moves.max_by(move => outlook(game, move)) else :carry_on
    }
    (:evening, :thoughtful) => {
      best = game.ledger.held().max_by(remark => worth(game, remark)) else return :carry_on
      :confide(best.id)
    }
    else => :carry_on
  }
}

fn survives(week: Int, style: Style) -> Bool {
  var game = Game(deal(week))
  while not game.is_over() { expect game.play(choose(game, style)) }
  game.phase == :survived
}

fn weeks_survived(style: Style, out_of: Size = 50) -> Int {
  List.filled_by(out_of, at => at + 1).count(week => survives(week, style))
}

test "the first week can be survived, but not by saying everything or saying nothing" {
  expect Style.all.filter(style => survives(1, style))
    == [:tactful, :thoughtful, :candid, :bargaining]
}

test "so can most shuffled weeks" {
  expect weeks_survived(:blunt) == 0
  expect weeks_survived(:silent) <= 12
  expect weeks_survived(:thoughtful) >= 30
}

test "each style survives as many weeks as README.md says" {
  set_time_limit(120s)
  expect Style.all.map(style => weeks_survived(style, out_of: 500)) == [0, 88, 426, 382, 450, 442]
}

// Searches for any way through to the contract.
fn can_survive(game: Game) -> Bool {
  if game.is_over() { return game.phase == :survived }

  var moves: List<Move> = [:swallow, :speak, :carry_on]
  if game.phase == :evening {
    moves =
      game.ledger.held().reversed().map(remark => Move.confide(remark.id)) + apologies(game) + moves
  }

  moves.any(move => {
    var next = copy game
    next.play(move) and can_survive(next)
  })
}

test "each of those weeks can be won" {
  set_time_limit(120s)
  for week in 1..=500 { expect can_survive(Game(deal(week))) }
}
