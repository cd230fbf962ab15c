// Plays real weeks at random, and holds the words of each outburst to a plain list of what's been
// swallowed. Of those words, the proofs only cover the evidence.
import random
import ../rules/game { Game, Move }
import ../rules/kitchen { Day, Person, Slight }
import ../rules/outburst { Outburst }
import ../script/deal { deal }
import ../script/script { slights }
import ./reply { Finding, asides, points }
import ./tirade { compose }

data Grievance { slight: Slight, day: Day }

fn names(outburst: Outburst, finding: Finding, slight: Slight) -> Bool {
  point = points(outburst).first_where(made => made.finding == finding) else return false
  point.text.lower_ascii().contains(slight.words.matter)
}

fn check_words(outburst: Outburst, swallowed: [Slight]) {
  speech = compose(outburst).transcript()
  for slight in slights {
    is_due = swallowed.has(slight) and slight.gripe.subject == outburst.subject
    expect speech.contains(slight.words.deed) == is_due
    expect is_due or not speech.contains(slight.words.retort)
    expect names(outburst, :fair, slight) == (is_due and slight.culprit == outburst.listener)
    expect names(outburst, :misaimed, slight) == (is_due and slight.culprit != outburst.listener)
  }
}

// The day that a listener would take a deed to be from, which is the last one named before it.
fn day_heard(speech: Str, deed: Str, today: Day) -> Day? {
  var heard: Day? = none
  for word in speech.cut_text(deed).0.lower_ascii().words() {
    heard = match word {
      "today" => today
      "yesterday" => Day.all.get(Int(today) - 1)
      else => Day.from_name(word) else heard
    }
  }

  heard
}

// Whom the listener names next, after saying that a matter wasn't theirs.
fn culprit_heard(outburst: Outburst, matter: Str) -> Text? {
  point = try points(outburst).first_where(made => made.finding == :misaimed)
  answer = point.text.lower_ascii()
  after_matter = try answer.cut_text(matter).1
  (try after_matter.cut_text("? that was ").1).cut('.').0
}

fn check_particulars(outburst: Outburst, swallowed: [Grievance], today: Day) {
  speech = compose(outburst).transcript()
  due = swallowed.filter(held => held.slight.gripe.subject == outburst.subject)
  for held in due {
    expect day_heard(speech, held.slight.words.deed, today) == held.day
  }

  others = due.filter(held => held.slight.culprit != outburst.listener)
  for held in others {
    expect culprit_heard(outburst, held.slight.words.matter) == held.slight.culprit.name
  }

  for point in points(outburst) {
    if point.finding == :fair { expect point.goodwill == due.size - others.size }
    if point.finding == :misaimed { expect point.goodwill == -others.size }
  }
}

// The list is in the order that things happened, and has nothing that's been aired.
fn check_address(outburst: Outburst, swallowed: [Slight]) {
  name = outburst.listener.label
  var due = "You’ll do, {name}. You’re nearest.", most = 0
  for slight in swallowed {
    is_theirs = slight.culprit == outburst.listener and slight.gripe.subject == outburst.subject
    if is_theirs and slight.units > most {
      due = "Don’t think that I’ve forgotten {slight.words.matter}, {name}."
      most = slight.units
    }
  }

  lines = compose(outburst).transcript().lines().map(line => "{line}")
  expect lines[1] == due
  expect lines.count(line => line.starts_with("You’ll do") or line.starts_with("Don’t think")) == 1
}

test "a speech and its answer name just what was swallowed and not yet aired" {
  var rng = random.new(1), outbursts = 0
  for week in 1..=40 {
    var game = Game(deal(week)), swallowed = List<Grievance>()
    while not game.is_over() {
      var move = Move.carry_on
      if game.phase is :choosing(slight) {
        move = if rng.chance(0.85) { :swallow } else { :speak }
        if move == :swallow { swallowed.push(Grievance { slight, day: game.day }) }
      } else if game.phase is :tirade(outburst) {
        check_words(outburst, swallowed.map(held => held.slight))
        check_particulars(outburst, swallowed, game.day)
        check_address(outburst, swallowed.map(held => held.slight))
        swallowed.retain(held => held.slight.gripe.subject != outburst.subject)
        outbursts += 1
      } else if game.phase is :confided(aired, _) {
        swallowed.retain(held => held.slight != aired)
      } else if game.phase == :evening and rng.choice(game.ledger.held()) is some(remark) {
        move = :confide(remark.id)
      }

      expect game.play(move)
    }

    expect game.ledger.total_filling() == swallowed.sum(held => held.slight.units)
  }

  expect outbursts > 40
}

// “Hurt” and “promise” are the game's own words, which a player takes as news of the rules.
test "an answer only speaks of hurt or a promise if the kitchen remembers one" {
  var rng = random.new(1), heard_unhurt = Set<(Person, Finding)>()
  for week in 1..=400 {
    var game = Game(deal(week))
    while not game.is_over() {
      var move = Move.carry_on
      if game.phase is :choosing(_) {
        move = if rng.chance(0.9) { :swallow } else { :speak }
      }

      if game.phase is :reckoning(outburst, _) {
        listener = outburst.listener
        is_hurt = game.memory.is_hurt(listener)
        for point in points(outburst) {
          if not is_hurt { heard_unhurt.add((listener, point.finding)) }
        }

        for text in points(outburst).map(point => point.text) + asides(outburst) {
          expect is_hurt or not text.lower_ascii().contains("hurt")
          expect game.memory.promise(listener) is not none
            or not text.lower_ascii().contains("promise")
        }
      }

      expect game.play(move)
    }
  }

  // Everybody has made every kind of point without being hurt.
  expect heard_unhurt.size == Person.all.size * Finding.all.size
}
