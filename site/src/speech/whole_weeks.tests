// Plays real weeks at random, and holds the words of each outburst to a plain list of what's been
// swallowed. Of those words, the proofs only cover the evidence.
import ../random_play { Odds, random_turns }
import ../rules/kitchen { Day, Person, Slight }
import ../rules/outburst { Outburst }
import ../script/script { slights }
import ./reply { Finding, asides, points }
import ./tirade { compose }

data Grievance { slight: Slight, day: Day }

fn names(outburst: Outburst, finding: Finding, slight: Slight) -> Bool {
  point = points(outburst).first_where(made => made.finding == finding) else return false
  point.text.lower_ascii().contains(slight.words.matter)
}

fn check_words(outburst: Outburst, swallowed: [Slight]) {
  speech = compose(outburst).transcript()
  for slight in slights {
    is_due = swallowed.has(slight) and slight.gripe.subject == outburst.subject
    expect speech.contains(slight.words.deed) == is_due
    expect is_due or not speech.contains(slight.words.retort)
    expect names(outburst, :fair, slight) == (is_due and slight.culprit == outburst.listener)
    expect names(outburst, :misaimed, slight) == (is_due and slight.culprit != outburst.listener)
  }
}

// The day that a listener would take a deed to be from, which is the last one named before it.
fn day_heard(speech: Str, deed: Str, today: Day) -> Day? {
  var heard: Day? = none
  for word in speech.cut_text(deed).0.lower_ascii().words() {
    heard = match word {
      "today" => today
      "yesterday" => Day.all.get(Int(today) - 1)
      else => Day.from_name(word) else heard
    }
  }

  heard
}

// Whom the listener names next, after saying that a matter wasn't theirs.
fn culprit_heard(outburst: Outburst, matter: Str) -> Text? {
  point = try points(outburst).first_where(made => made.finding == :misaimed)
  answer = point.text.lower_ascii()
  after_matter = try answer.cut_text(matter).1
  (try after_matter.cut_text("? that was ").1).cut('.').0
}

fn check_particulars(outburst: Outburst, swallowed: [Grievance], today: Day) {
  speech = compose(outburst).transcript()
  due = swallowed.filter(held => held.slight.gripe.subject == outburst.subject)
  for held in due {
    expect day_heard(speech, held.slight.words.deed, today) == held.day
  }

  others = due.filter(held => held.slight.culprit != outburst.listener)
  for held in others {
    expect culprit_heard(outburst, held.slight.words.matter) == held.slight.culprit.name
  }

  for point in points(outburst) {
    if point.finding == :fair { expect point.goodwill == due.size - others.size }
    if point.finding == :misaimed { expect point.goodwill == -others.size }
  }
}

// The list is in the order that things happened, and has nothing that's been aired.
fn check_address(outburst: Outburst, swallowed: [Slight]) {
  name = outburst.listener.label
  var due = "You’ll do, {name}. You’re nearest.", most = 0
  for slight in swallowed {
    is_theirs = slight.culprit == outburst.listener and slight.gripe.subject == outburst.subject
    if is_theirs and slight.units > most {
      due = "Don’t think that I’ve forgotten {slight.words.matter}, {name}."
      most = slight.units
    }
  }

  lines = compose(outburst).transcript().lines().map(line => "{line}")
  expect lines[1] == due
  expect lines.count(line => line.starts_with("You’ll do") or line.starts_with("Don’t think")) == 1
}

test "a speech and its answer name just what was swallowed and not yet aired" {
  var outbursts = 0
  for week in 1..=40 {
    var swallowed = List<Grievance>()
    turns = random_turns(week, Odds { speak: 0.15, converse: 1.0 })
    for turn in turns {
      day = turn.before.day
      match (turn.before.phase, turn.move) {
        (:choosing(slight), :swallow) => swallowed.push(Grievance { slight, day })
        (:confided(aired, _), _) => swallowed.retain(held => held.slight != aired)
        (:tirade(outburst), _) => {
          check_words(outburst, swallowed.map(held => held.slight))
          check_particulars(outburst, swallowed, day)
          check_address(outburst, swallowed.map(held => held.slight))
          swallowed.retain(held => held.slight.gripe.subject != outburst.subject)
          outbursts += 1
        }
        else => {}
      }
    }

    ended = turns[turns.size - 1].after
    expect ended.ledger.total_filling() == swallowed.sum(held => held.slight.units)
  }

  expect outbursts > 40
}

// “Hurt” and “promise” are the game's own words, which a player takes as news of the rules.
test "an answer only speaks of hurt or a promise if the kitchen remembers one" {
  var heard_unhurt = Set<(Person, Finding)>()
  for week in 1..=400 {
    for turn in random_turns(week, Odds { speak: 0.1, converse: 0.0 }) {
      :reckoning(outburst, _) = turn.after.phase else continue
      listener = outburst.listener
      is_hurt = turn.after.memory.is_hurt(listener)
      has_promised = turn.after.memory.promise(listener) is not none
      for point in points(outburst) {
        if not is_hurt { heard_unhurt.add((listener, point.finding)) }
      }

      for text in points(outburst).map(point => point.text) + asides(outburst) {
        expect is_hurt or not text.lower_ascii().contains("hurt")
        expect has_promised or not text.lower_ascii().contains("promise")
      }
    }
  }

  // Everybody has made every kind of point without being hurt.
  expect heard_unhurt.size == Person.all.size * Finding.all.size
}
