// Saved weeks for the page tests that start far into one, or have to try every kind of card.
import json
import ./random_play { Odds, kind_of_card, kinds_of_card, random_turns }
import ./rules/game { Game, Move }
import ./rules/kitchen { Day, Person }
import ./script/deal { deal }

pub data SavedWeek { week: Int, moves: List<Move> = [] }

// What the page keeps in the browser's storage.
pub fn SavedWeek.text(self) -> Text {
  "\{\"rules\":2,\"week\":{@week},\"moves\":{json.encode(@moves)}}"
}

// The save at some point of a week, after saying only the retorts in `said`, and going home on each
// evening that has no apology.
pub fn save_when(
  week: Int,
  said: [Str],
  has_arrived: fn(Game) -> Bool,
  apologies: [(Day, Person)] = [],
) -> SavedWeek {
  var game = Game(deal(week)), moves = List<Move>()
  while not has_arrived(game) {
    move: Move = match game.phase {
      :choosing(slight) => if said.has(slight.words.matter) { :speak } else { :swallow }
      :evening if apologies.first_where(due => due.0 == game.day) is some(due) => :apologize(due.1)
      else => :carry_on
    }

    expect game.play(move)
    moves.push(move)
  }

  SavedWeek { week, moves }
}

pub fn save_on_evening(week: Int, day: Day, said: [Str]) -> SavedWeek {
  save_when(week, said, game => game.day == day and game.phase == :evening)
}

pub fn save_at_end(week: Int, said: [Str], apologies: [(Day, Person)]) -> SavedWeek {
  save_when(week, said, game => game.is_over(), apologies: apologies)
}

// For each kind of card, the save from 30 weeks of random play in which the éclairs were fullest.
pub fn save_at_each_card() -> List<SavedWeek> {
  var fullest = Map<Text, (Int, SavedWeek)>()
  for week in 1..=30 {
    var moves = List<Move>()
    for turn in random_turns(week, Odds { speak: 0.1, converse: 0.5 }) {
      moves.push(turn.move)
      found = (turn.after.ledger.total_filling(), SavedWeek { week, moves })
      edit best = fullest.get_or_insert(kind_of_card(turn.after.phase), found)
      if found.0 > best.0 { best = found }
    }
  }

  expect fullest.size == kinds_of_card
  fullest.values().map(best => best.1)
}

pub fn save_on_each_evening(week: Int, odds: Odds) -> List<SavedWeek> {
  var moves = List<Move>(), saves = List<SavedWeek>()
  for turn in random_turns(week, odds) {
    moves.push(turn.move)
    if turn.after.phase == :evening { saves.push(SavedWeek { week, moves }) }
  }

  saves
}
