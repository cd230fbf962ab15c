import ../random_play { Odds, Turn, random_turns }

fn marked(game: Game) -> List<Int> { [0, 1, 2, 3, 4].filter(at => is_marked(game, game.day, at)) }

fn check_marks(turn: Turn) {
  marks = marked(turn.before)
  expect Set.of(marks.map(at => turn.before.scenes()[at].speaker())).size == marks.size
  expect marks.all(at => at >= turn.before.position)
  if turn.after.phase is :choosing(_) | :stopped(_) | :kindness(_) {
    expect marks.has(turn.after.position) == (turn.after.phase is :stopped(_))
  }
}

test "a scene is stopped just when its ticket was marked, and then stays out of the ledger" {
  var stops = 0
  for week in 1..=200 {
    turns = random_turns(week, Odds { speak: 0.5, converse: 1.0 })
    for turn in turns { check_marks(turn) }

    ended = turns[turns.size - 1].after
    expect marked(ended).is_empty()
    for stop in ended.memory.stops {
      expect ended.ledger.remarks.all(remark => remark.slight != stop.slight)
      stops += 1
    }
  }

  expect stops > 100
}
