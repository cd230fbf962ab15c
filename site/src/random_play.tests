// Plays whole weeks at random, for the tests that have to try every kind of card.
import random
import ./rules/game { Game, Move, Phase }
import ./rules/kitchen { Person }
import ./script/deal { deal }

pub data Odds {
  // The chance that a retort is said, and not swallowed.
  speak: F64,
  // The chance that an evening has a quiet word or an apology, if there's one to have.
  converse: F64,
}

pub data Turn { before: Game, move: Move, after: Game }

// The same week and odds always give the same turns.
pub fn random_turns(week: Int, odds: Odds) -> List<Turn> {
  var game = Game(deal(week)), rng = random.new(week), turns = List<Turn>()
  while not game.is_over() {
    move: Move = match game.phase {
      :choosing(_) => if rng.chance(odds.speak) { :speak } else { :swallow }
      :evening if rng.chance(odds.converse) => rng.choice(choices(game)) else :carry_on
      else => :carry_on
    }

    before = copy game
    expect game.play(move)
    turns.push(Turn { before, move, after: game })
  }

  turns
}

// The moves that a card offers, apart from carrying on.
pub fn choices(game: Game) -> List<Move> {
  match game.phase {
    :choosing(_) => [:speak, :swallow]
    :evening => {
      held = game.ledger.remarks.filter(remark => remark.fate == :held)
      hurt = Person.all.filter(person => game.memory.is_hurt(person))
      held.map(remark => Move.confide(remark.id)) + hurt.map(person => Move.apologize(person))
    }
    else => []
  }
}

pub const kinds_of_card = 14

pub table kind_of_card(phase: Phase) -> Str {
  :morning       => "morning"
  :choosing(_)   => "choosing"
  :spoke(..)     => "spoke"
  :swallowed(_)  => "swallowed"
  :stopped(_)    => "stopped"
  :kindness(_)   => "kindness"
  :brink(..)     => "brink"
  :tirade(_)     => "tirade"
  :reckoning(..) => "reckoning"
  :evening       => "evening"
  :confided(..)  => "confided"
  :apologized(_) => "apologized"
  :dismissed(_)  => "dismissed"
  :survived      => "survived"
}
