// Plays real weeks at random, and holds the words of each outburst to a plain list of what's been
// swallowed. The proofs stop short of the words.
import random
import ../rules/game { Game, Move }
import ../rules/kitchen { Slight }
import ../rules/outburst { Outburst }
import ../script/deal { deal }
import ../script/script { slights }
import ./reply { Finding, points }
import ./tirade { compose }

fn names(outburst: Outburst, finding: Finding, slight: Slight) -> Bool {
  point = points(outburst).first_where(made => made.finding == finding) else return false
  point.text.lower_ascii().contains(slight.words.matter)
}

fn check_words(outburst: Outburst, swallowed: [Slight]) {
  speech = compose(outburst).transcript()
  for slight in slights {
    is_due = swallowed.has(slight) and slight.gripe.subject == outburst.subject
    expect speech.contains(slight.words.deed) == is_due
    expect is_due or not speech.contains(slight.words.retort)
    expect names(outburst, :fair, slight) == (is_due and slight.culprit == outburst.listener)
    expect names(outburst, :misaimed, slight) == (is_due and slight.culprit != outburst.listener)
  }
}

test "a speech and its answer name just what was swallowed and not yet aired" {
  var rng = random.new(1), outbursts = 0
  for week in 1..=40 {
    var game = Game(deal(week)), swallowed = List<Slight>()
    while not game.is_over() {
      var move = Move.carry_on
      if game.phase is :choosing(slight) {
        move = if rng.chance(0.85) { :swallow } else { :speak }
        if move == :swallow { swallowed.push(slight) }
      } else if game.phase is :tirade(outburst) {
        check_words(outburst, swallowed)
        swallowed.retain(slight => slight.gripe.subject != outburst.subject)
        outbursts += 1
      } else if game.phase is :confided(aired, _) {
        swallowed.retain(slight => slight != aired)
      } else if game.phase == :evening and rng.choice(game.ledger.held()) is some(remark) {
        move = :confide(remark.id)
      }

      expect game.play(move)
    }

    expect game.ledger.total_filling() == swallowed.sum(slight => slight.units)
  }

  expect outbursts > 40
}
