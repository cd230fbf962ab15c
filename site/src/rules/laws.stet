// What a move should do, as README.md and the rules sheet tell it. There's one law for each
// subject, and Game.play's claims hold it to them all. They never run, and the game mustn't be
// written in terms of them, or one slip would change both.
import ./game { Game, Move, Phase }
import ./kitchen { Day, Person, Slight, Subject }
import ./lump { Fate, Hardness, Lump, Remark }
import ./memory { Reaction, Stop, Wound }
import ./outburst { Outburst }

// A retort can always go either way. On any evening, any held remark can be raised, or any hurt
// person apologized to. Until the week is over, there's always a move to make.
pub spec fn is_allowed(game: Game, move: Move) -> Bool {
  match move {
    :speak | :swallow => game.phase is :choosing(_)
    :confide(id) => game.phase == :evening and game.ledger.remarks.get(id)?.fate == :held
    :apologize(person) => game.phase == :evening and game.memory.is_hurt(person)
    :carry_on => game.phase is not :choosing(_) | :dismissed(_) | :survived
  }
}

// The player is let go just when somebody has no goodwill left. Otherwise the week goes on.
pub spec fn of_the_week(before: Game, move: Move, after: Game) -> Bool {
  is_let_go = any person: Person { before.goodwill(person) <= 0 }
  after.week == before.week
    and if is_let_go {
      after.phase is :dismissed(_) and after.day == before.day
    } else {
      is_next(before, move, after)
    }
}

// The order of the week. No scene or day is skipped or repeated, and an evening has one quiet word
// or one apology.
spec fn is_next(before: Game, move: Move, after: Game) -> Bool {
  stays = after.day == before.day and after.position == before.position
  advances = after.day == before.day and after.position == before.position + 1
  match (before.phase, move, before.scene()) {
    (:choosing(slight), :speak, _) => stays and after.phase is :spoke(said, _) and said == slight
    (:choosing(slight), :swallow, _) => stays and after.phase == :swallowed(slight)
    (:brink(..) | :tirade(_), _, _) | (:evening, :confide(_) | :apologize(_), _) => stays
    (:reckoning(..), _, some(:slight(slight))) =>
      stays and after.phase == slight_due(before, slight)
    (:morning, _, _) => stays and is_opening(after)
    (_, _, some(_)) => advances and is_opening(after)
    (_, _, none) if before.day == :sunday => stays and after.phase == :survived
    (_, _, none) => Int(after.day) == Int(before.day) + 1 and after.phase == :morning
  }
}

// Whether a scene, or the evening, has just begun.
spec fn is_opening(game: Game) -> Bool {
  if game.scene() is none {
    game.phase == :evening
  } else {
    game.phase is :choosing(_) | :stopped(_) | :kindness(_) | :brink(..)
  }
}

// What's happening belongs to the scene that the day has reached. So nothing bursts at a bystander,
// and there's no quiet word, or contract, before the day's work is done.
pub spec fn is_on_script(game: Game) -> Bool {
  match game.phase {
    :morning => game.position == 0
    :choosing(slight) | :spoke(slight, _) | :swallowed(slight) | :stopped(slight) =>
      game.scene() == :slight(slight)
    :kindness(kindness) => game.scene() == :kindness(kindness)
    :brink(listener, subject) => can_burst_at(game, listener, subject)
    :tirade(outburst) | :reckoning(outburst, _) => can_burst_at(
      game, outburst.listener, outburst.subject,
    ) and game.ledger.filling(outburst.subject) == 0
    :evening | :confided(..) | :apologized(_) | :survived => game.scene() is none
    :dismissed(_) => true
  }
}

spec fn can_burst_at(game: Game, listener: Person, subject: Subject) -> Bool {
  match game.scene() {
    some(:slight(slight)) => listener == slight.culprit and subject == slight.gripe.subject
    some(:kindness(kindness)) => listener == kindness.friend and subject == kindness.subject
    none => true  // In the evening, the quiet word decides.
  }
}

// A retort is written down just as it's answered, and is only held if the player swallows it. From
// then on it's never lost, and only its fate can change.
pub spec fn of_remarks(before: Game, move: Move, after: Game) -> Bool {
  (was, now) = (before.ledger.remarks, after.ledger.remarks)
  is_written_down = if before.phase is :choosing(slight) {
    fate: Fate = if move == :swallow { :held } else { :spoken }
    now.size == was.size + 1
      and now[was.size] == Remark { id: was.size, day: before.day, slight, fate }
  } else {
    now.size == was.size
  }

  is_written_down and every id, remark in was {
    now[id] == Remark { ..remark, fate: fate_due(before, move, remark) }
  }
}

// Where a remark should be after the move. A held one leaves only by a quiet word about that very
// remark, or in its own éclair's outburst.
spec fn fate_due(game: Game, move: Move, remark: Remark) -> Fate {
  if remark.fate != :held { return remark.fate }

  subject = remark.slight.gripe.subject
  match (game.phase, move) {
    (:evening, :confide(id)) if id == remark.id and not game.ledger.is_overfull(subject) =>
      :confided
    (:brink(_, touched), :carry_on) if touched == subject => :burst(game.ledger.outbursts.size)
    else => :held
  }
}

// A quiet word about an overfull éclair sets it off at that remark's culprit. Any other goes as
// well as the remark's own lump allows. No other move has a quiet word's card.
pub spec fn of_quiet_words(before: Game, move: Move, after: Game) -> Bool {
  :confide(id) = move else return after.phase is not :confided(..)
  remark = before.ledger.remarks.get(id) else return false
  slight = remark.slight
  if before.ledger.is_overfull(slight.gripe.subject) {
    after.phase == :brink(slight.culprit, slight.gripe.subject)
  } else {
    lump = before.ledger.held_about(slight.gripe)
    not lump.is_empty() and after.phase == :confided(slight, hardness_due(lump, after.day))
  }
}

// A lump sets a step with each night since its first remark, and with each remark that joins it.
// After two steps it says "you keep", and after four it's sweeping.
pub spec fn hardness_due(remarks: [Remark], today: Day) -> Hardness {
  require not remarks.is_empty()

  nights = Int(today) - Int(remarks[0].day)
  steps = nights + remarks[1..].size
  if steps >= 4 { :sweeping } else if steps >= 2 { :habitual } else { :particular }
}

// The brink always leads to one speech, at that listener, and the speech to one answer. Nothing
// else leads to either, or alters the record of outbursts.
pub spec fn of_outbursts(before: Game, after: Game) -> Bool {
  (was, now) = (before.ledger.outbursts, after.ledger.outbursts)
  match before.phase {
    :brink(listener, subject) => after.phase is :tirade(outburst)
      and outburst.listener == listener
      and outburst.subject == subject
      and outburst.day == before.day
      and now == was + [outburst]
    :tirade(outburst) =>
      after.phase is :reckoning(answered, _) and answered == outburst and now == was
    else => after.phase is not :tirade(_) | :reckoning(..) and now == was
  }
}

// Goodwill changes by just what's due, and only for the person that it's due to.
pub spec fn of_goodwill(before: Game, move: Move, after: Game) -> Bool {
  every person: Person {
    after.goodwill(person)
      == before.goodwill(person) + goodwill_due(before, move, after.phase, person)
  }
}

// What one person's goodwill should change by, when the move leads to the phase `next`.
spec fn goodwill_due(game: Game, move: Move, next: Phase, person: Person) -> Int {
  match (game.phase, move, next) {
    (:choosing(slight), :speak, _) if slight.culprit == person => -slight.barb
    (:tirade(outburst), _, _) if outburst.listener == person => outburst.goodwill()
    (_, _, :kindness(kindness)) if kindness.friend == person and not game.memory.is_hurt(person) =>
      1
    (_, _, :confided(slight, :particular)) if slight.culprit == person => 1
    (_, _, :confided(slight, :sweeping)) if slight.culprit == person => -1
    (_, _, :stopped(slight)) if slight.culprit == person => 1
    (_, :apologize(offended), _) if offended == person => 1
    else => 0
  }
}

// A listener gives 1 for each remark that was their own fault, and takes 1 for each that wasn't. A
// sweeping accusation costs 1 more, unless two of its remarks were theirs.
pub spec fn score(outburst: Outburst, accusation: Lump) -> Int {
  theirs = accusation.remarks.count(remark => remark.slight.culprit == outburst.listener)
  others = accusation.remarks.count(remark => remark.slight.culprit != outburst.listener)
  is_unfair = accusation.hardness(outburst.day) == :sweeping and theirs < 2
  theirs - others - (if is_unfair { 1 } else { 0 })
}

// Promises come and go just as they're due to. So do wounds, which only an apology takes away. A
// card tells the truth about both.
pub spec fn of_promises_and_hurt(before: Game, move: Move, after: Game) -> Bool {
  is_told_truly = match after.phase {
    :spoke(slight, reaction) => describes(reaction, before, after, slight.culprit)
    :reckoning(outburst, reaction) => describes(reaction, before, after, outburst.listener)
    else => true
  }

  is_told_truly and every person: Person {
    after.memory.promise(person) == promise_due(before, move, after.phase, person)
      and if move == :apologize(person) {
        after.memory.wounds(person).is_empty()
      } else {
        after.memory.wounds(person)
          == before.memory.wounds(person) + wounds_due(before, move, person)
      }
  }
}

// The promise that one person should hold, when the move leads to the phase `next`.
spec fn promise_due(game: Game, move: Move, next: Phase, person: Person) -> Subject? {
  if game.memory.is_hurt(person) or not wounds_due(game, move, person).is_empty() { return none }
  if next is :stopped(slight) and slight.culprit == person { return none }
  if game.memory.promise(person) is some(held) { return held }

  match (game.phase, move) {
    (:choosing(slight), :speak)
      if slight.culprit == person and game.goodwill(person) - slight.barb > 0 =>
        slight.gripe.subject
    (:tirade(outburst), _) if outburst.listener == person and outburst.goodwill() > 0 =>
      outburst.subject
    else => none
  }
}

// What the move should add to the things that have hurt one person: a verdict below zero, or any
// retort while they hold a promise.
spec fn wounds_due(game: Game, move: Move, person: Person) -> [Wound] {
  is_trying = game.memory.promise(person) is not none
  match (game.phase, move) {
    (:choosing(slight), :speak) if slight.culprit == person and is_trying => [:retort(slight)]
    (:tirade(outburst), _) if outburst.listener == person and outburst.goodwill() < 0 => [
      :outburst(outburst.subject, game.day),
    ]
    else => []
  }
}

// Whether a reaction tells the truth about what has changed in one person's memory.
pub spec fn describes(reaction: Reaction, before: Game, after: Game, person: Person) -> Bool {
  (was, now) = (before.memory, after.memory)
  match reaction {
    :unmoved =>
      now.promise(person) == was.promise(person) and now.wounds(person) == was.wounds(person)
    :promises(subject) => was.promise(person) is none and now.promise(person) == subject
    :hurt(wound) => now.wounds(person) == was.wounds(person) + [wound]
  }
}

// Each slight that's stopped is noted, and nothing of it gets into the ledger, from which the
// éclairs, the tally and the accusations are all made.
pub spec fn of_stopped_slights(before: Game, after: Game) -> Bool {
  (was, now) = (before.memory.stops, after.memory.stops)
  match after.phase {
    :stopped(slight) => after.phase == slight_due(before, slight)
      and now == was + [Stop { day: after.day, slight }]
      and identical(after.ledger, before.ledger)
    :choosing(slight) => after.phase == slight_due(before, slight) and now == was
    else => now == was
  }
}

// A slight is stopped just when its culprit holds a promise about its subject.
spec fn slight_due(game: Game, slight: Slight) -> Phase {
  is_promised = game.memory.promise(slight.culprit) == slight.gripe.subject
  if is_promised { :stopped(slight) } else { :choosing(slight) }
}

// An apology is noted, and is for all that person's wounds. It lets nothing out.
pub spec fn of_apologies(before: Game, move: Move, after: Game) -> Bool {
  (was, now) = (before.memory.apologies, after.memory.apologies)
  :apologize(person) = move else return now == was
  after.phase is :apologized(apology)
    and apology.person == person
    and apology.day == after.day
    and apology.wounds == before.memory.wounds(person)
    and now == was + [apology]
    and identical(after.ledger, before.ledger)
}
