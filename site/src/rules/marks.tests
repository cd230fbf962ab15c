import random
import ../saves { choices }
import ../script/deal { deal }

fn marked(game: Game) -> List<Int> { [0, 1, 2, 3, 4].filter(at => is_marked(game, game.day, at)) }

test "a scene is stopped just when its ticket was marked, and then stays out of the ledger" {
  var rng = random.new(1), stops = 0
  for week in 1..=200 {
    var game = Game(deal(week))
    while not game.is_over() {
      marks = marked(game)
      expect Set.of(marks.map(at => game.scenes()[at].speaker())).size == marks.size
      expect marks.all(at => at >= game.position)

      expect game.play(rng.choice(choices(game)) else :carry_on)
      if game.phase is :choosing(_) | :stopped(_) | :kindness(_) {
        expect marks.has(game.position) == (game.phase is :stopped(_))
      }
    }

    expect marked(game).is_empty()
    for stop in game.memory.stops {
      expect game.ledger.remarks.all(remark => remark.slight != stop.slight)
      stops += 1
    }
  }

  expect stops > 100
}
