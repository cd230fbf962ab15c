// Saved weeks for the page tests that start far into one, or have to try every kind of card.
import json
import random
import ./rules/game { Game, Move, Phase }
import ./rules/kitchen { Day, Person }
import ./script/deal { deal }

pub fn save_text(week: Int, moves: List<Move>) -> Text {
  "\{\"rules\":2,\"week\":{week},\"moves\":{json.encode(moves)}}"
}

// The save at some point of a week, after saying only the retorts in `said`, and going home on each
// evening that has no apology.
pub fn save_when(
  week: Int,
  said: [Str],
  has_arrived: fn(Game) -> Bool,
  apologies: [(Day, Person)] = [],
) -> Text {
  var game = Game(deal(week)), moves = List<Move>()
  while not has_arrived(game) {
    move: Move = match game.phase {
      :choosing(slight) => if said.has(slight.words.matter) { :speak } else { :swallow }
      :evening if apologies.first_where(due => due.0 == game.day) is some(due) => :apologize(due.1)
      else => :carry_on
    }

    expect game.play(move)
    moves.push(move)
  }

  save_text(week, moves)
}

pub fn save_on_evening(week: Int, day: Day, said: [Str]) -> Text {
  save_when(week, said, game => game.day == day and game.phase == :evening)
}

pub fn save_at_end(week: Int, said: [Str], apologies: [(Day, Person)]) -> Text {
  save_when(week, said, game => game.is_over(), apologies: apologies)
}

// The moves that a card offers, apart from carrying on.
pub fn choices(game: Game) -> List<Move> {
  match game.phase {
    :choosing(_) => [:speak, :swallow]
    :evening => {
      held = game.ledger.remarks.filter(remark => remark.fate == :held)
      hurt = Person.all.filter(person => game.memory.is_hurt(person))
      held.map(remark => Move.confide(remark.id)) + hurt.map(person => Move.apologize(person))
    }
    else => []
  }
}

table card(phase: Phase) -> Str {
  :morning       => "morning"
  :choosing(_)   => "choosing"
  :spoke(..)     => "spoke"
  :swallowed(_)  => "swallowed"
  :stopped(_)    => "stopped"
  :kindness(_)   => "kindness"
  :brink(..)     => "brink"
  :tirade(_)     => "tirade"
  :reckoning(..) => "reckoning"
  :evening       => "evening"
  :confided(..)  => "confided"
  :apologized(_) => "apologized"
  :dismissed(_)  => "dismissed"
  :survived      => "survived"
}

// For each kind of card, the save from 30 weeks of random play in which the éclairs were fullest.
pub fn save_at_each_card() -> List<Text> {
  var fullest = Map<Text, (Int, Text)>(), rng = random.new(1)
  for week in 1..=30 {
    var game = Game(deal(week)), moves = List<Move>()
    while not game.is_over() {
      var move = Move.carry_on
      if game.phase is :choosing(_) {
        move = if rng.chance(0.9) { :swallow } else { :speak }
      } else if rng.choice(choices(game)) is some(conversation) {
        if rng.chance(0.5) { move = conversation }
      }

      expect game.play(move)
      moves.push(move)
      found = (game.ledger.total_filling(), save_text(week, moves))
      edit best = fullest.get_or_insert(card(game.phase), found)
      if found.0 > best.0 { best = found }
    }
  }

  expect fullest.size == 14
  fullest.values().map(best => best.1)
}

// The save on each evening of a week of random play, in which that share of the retorts are said.
pub fn save_on_each_evening(week: Int, share_said: F64) -> List<Text> {
  var game = Game(deal(week)), moves = List<Move>(), saves = List<Text>(), rng = random.new(week)
  while not game.is_over() {
    var move = Move.carry_on
    if game.phase is :choosing(_) {
      move = if rng.chance(share_said) { :speak } else { :swallow }
    } else if game.phase == :evening {
      saves.push(save_text(week, moves))
      if rng.chance(0.3) { move = rng.choice(choices(game)) else :carry_on }
    }

    expect game.play(move)
    moves.push(move)
  }

  saves
}
