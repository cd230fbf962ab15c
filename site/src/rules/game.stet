// A week in the kitchen, one move at a time.
import json { Json }
import ./kitchen { Day, Person, Slight, Subject }
import ./laws
import ./ledger { Ledger }
import ./lump { Hardness, Remark }
import ./memory { Apology, Memory, Reaction, Stop }
import ./outburst { Outburst }
import ./week { Kindness, Scene, Week }

pub const starting_goodwill = 5
pub const kindness_goodwill = 1
pub const kept_promise_goodwill = 1
pub const apology_goodwill = 1

pub type Move = carry_on | speak | swallow | confide(id: Int) | apologize(Person)
pub Move is Json

pub type Phase =
  | morning
  | choosing(Slight)
  | spoke(slight: Slight, reaction: Reaction)
  | swallowed(Slight)
  // The culprit has caught themselves, as they promised to.
  | stopped(Slight)
  | kindness(Kindness)
  // Somebody has touched an overfull éclair, and nothing can stop it now.
  | brink(listener: Person, subject: Subject)
  | tirade(Outburst)
  | reckoning(outburst: Outburst, reaction: Reaction)
  | evening
  | confided(slight: Slight, hardness: Hardness)
  | apologized(Apology)
  | dismissed(Person)
  | survived

pub type Game {
  pub readonly week: Week,
  pub readonly day: Day = :monday,
  // How many of today's scenes are over.
  pub readonly position: Size = 0,
  pub readonly phase: Phase = :morning,
  pub readonly ledger: Ledger = Ledger(),
  pub readonly memory: Memory = Memory(),
  // Anybody who isn't in here still has the goodwill that they started with.
  standings: Map<Person, Int> = Map(),
}
  // An éclair bursts only if it's overfull, and nobody gets past one that is.
  claim match @phase {
    :brink(_, subject) => @ledger.is_overfull(subject)
    :choosing(slight) | :stopped(slight) => not @ledger.is_overfull(slight.gripe.subject)
    :kindness(kindness) => not @ledger.is_overfull(kindness.subject)
    else => true
  }
  // The remarks are in the order of their days, and none is from the future.
  claim every later, remark in @ledger.remarks {
    Int(remark.day) <= Int(@day)
      and every earlier in 0..later { Int(@ledger.remarks[earlier].day) <= Int(remark.day) }
  }
  claim laws.is_on_script(self)
  claim if @phase is :tirade(outburst) { outburst.day == @day }
  // Somebody's goodwill can only be gone while the player is seeing why, or has been let go for it.
  claim match @phase {
    :spoke(..) | :reckoning(..) | :confided(..) => true
    :dismissed(person) => @goodwill(person) <= 0
    else => every person: Person { @goodwill(person) > 0 }
  }

pub fn Game.new(week: Week) -> Game {
  claim result.week == week and result.day == :monday and result.phase == :morning
  claim result.ledger.remarks.is_empty() and result.ledger.outbursts.is_empty()
  claim every person: Person { result.goodwill(person) == 5 }
  claim result.memory.stops.is_empty() and result.memory.apologies.is_empty()
  claim every person: Person {
    result.memory.promise(person) is none and not result.memory.is_hurt(person)
  }

  Game { week }
}

pub fn Game.scenes(self) -> [Scene] { @week.scenes(@day) }

// This is none in the evening.
pub fn Game.scene(self) -> Scene? {
  // The laws call this too, so it needs a claim of its own.
  claim result == @week.days[Int(@day)].get(@position)

  @scenes().get(@position)
}

// The outburst that's being delivered or answered now.
pub fn Game.outburst(self) -> Outburst? {
  if @phase is :tirade(outburst) | :reckoning(outburst, _) { outburst } else { none }
}

pub fn Game.goodwill(self, person: Person) -> Int { @standings.get(person) else starting_goodwill }

// Somebody who has no goodwill left, which ends the apprenticeship.
pub fn Game.enemy(self) -> Person? { Person.all.first_where(person => @goodwill(person) <= 0) }

// How many quiet words and apologies there are to choose from now.
pub fn Game.conversations(self) -> Int {
  if @phase == :evening { @ledger.held().size + @memory.hurt_people().size } else { 0 }
}

pub fn Game.is_over(self) -> Bool { @phase is :dismissed(_) | :survived }

// A complaint is best raised while it's still about one thing.
pub table quiet_word_goodwill(hardness: Hardness) -> Int {
  :particular => 1
  :habitual   => 0
  :sweeping   => -1
}

// Returns false if the move can't be made now.
pub fn Game.play(edit self, move: Move) -> Bool {
  claim result == laws.is_allowed(old self, move)
  claim result or identical(self, old self)

  // The other claims are about calls that return. Only a sum too large for an Int can stop one.
  claim terminates
  claim never panics except [Game.earn, prelude.Slice.sum]

  // Any retort can be spoken, or swallowed.
  claim if old @phase is :choosing(_) and move is :speak | :swallow {
    result and @ledger.remarks.size == old @ledger.remarks.size + 1
  }

  // A remark is never lost or rewritten, and one that's out stays out.
  claim @ledger.remarks.size >= old @ledger.remarks.size
  claim every id, remark in old @ledger.remarks {
    @ledger.remarks[id].slight == remark.slight
      and (remark.fate == :held or @ledger.remarks[id] == remark)
  }

  // Only a remark's fate ever changes, and only when it's really aired.
  claim every id, remark in old @ledger.remarks {
    @ledger.remarks[id] == Remark { ..remark, fate: laws.fate_due(old self, move, remark) }
  }

  // A retort is written down only as it's answered, under the day that it really happened.
  claim every id in old @ledger.remarks.size..@ledger.remarks.size {
    move is :speak | :swallow and @ledger.remarks[id].day == old @day
  }

  // Nothing gets into an éclair unless the player swallows it.
  claim every id in old @ledger.remarks.size..@ledger.remarks.size {
    old @phase == :choosing(@ledger.remarks[id].slight)
      and @ledger.remarks[id].fate == (if move == :swallow { :held } else { :spoken })
  }

  // The remark that a quiet word is about really does come out.
  claim if result and @phase is :confided(aired, _) {
    move is :confide(id)
      and @ledger.remarks[id].slight == aired
      and @ledger.remarks[id].fate == :confided
  }

  // A quiet word about an overfull éclair sets it off at that remark's culprit. Any other goes as
  // well as the remark's own lump allows.
  claim if result and move is :confide(id) {
    slight = (old @ledger.remarks)[id].slight
    if (old @ledger).is_overfull(slight.gripe.subject) {
      @phase == :brink(slight.culprit, slight.gripe.subject)
    } else {
      @phase == :confided(slight, laws.hardness_due((old @ledger).held_about(slight.gripe), @day))
    }
  }

  // The brink always leads to an outburst, at that listener, and nothing else leads to one.
  claim if result and old @phase is :brink(listener, subject) {
    @phase is :tirade(outburst)
      and outburst.listener == listener
      and outburst.subject == subject
      and outburst.day == old @day
      and @ledger.outbursts == old @ledger.outbursts + [outburst]
  } else {
    @ledger.outbursts == old @ledger.outbursts
  }

  // Each speech is given once, and then answered once.
  claim if result { (@phase is :tirade(_)) == (old @phase is :brink(..)) }
  claim if result and old @phase is :tirade(outburst) {
    @phase is :reckoning(answered, _) and answered == outburst
  }

  claim if result and @phase is :reckoning(outburst, _) { old @phase == :tirade(outburst) }

  // Goodwill changes by just what's due, and only for the person that it's due to.
  claim if result {
    every person: Person {
      @goodwill(person)
        == (old self).goodwill(person) + laws.goodwill_due(old self, move, @phase, person)
    }
  }

  // Promises and wounds come and go just as they're due to.
  claim if result {
    every person: Person {
      @memory.promise(person) == laws.promise_due(old self, move, @phase, person)
    }
  }

  claim every person: Person {
    if result and move != :apologize(person) {
      @memory.wounds(person)
        == (old @memory).wounds(person) + laws.wounds_due(old self, move, person)
    }
  }

  // A card tells the truth about them.
  claim if result and @phase is :spoke(slight, reaction) {
    laws.describes(reaction, old self, self, slight.culprit)
  }

  claim if result and @phase is :reckoning(outburst, reaction) {
    laws.describes(reaction, old self, self, outburst.listener)
  }

  // A slight is stopped just when there's a promise for it. That's used up, and nothing gets into
  // the ledger, from which the éclairs, the tally and the accusations are all made.
  claim if result and @phase is :choosing(slight) | :stopped(slight) {
    @phase == laws.slight_due(old self, slight)
  }

  claim if result and @phase is :stopped(slight) {
    @memory.promise(slight.culprit) is none
      and identical(@ledger, old @ledger)
      and @memory.stops == old @memory.stops + [Stop { day: @day, slight }]
  } else {
    @memory.stops == old @memory.stops
  }

  // Hurt ends only by an apology to that person.
  claim every person: Person {
    if (old @memory).is_hurt(person) and not @memory.is_hurt(person) { move == :apologize(person) }
  }

  // An apology takes all that person's wounds, and leaves none for another. It lets nothing out.
  claim if result and move is :apologize(person) {
    @phase is :apologized(apology)
      and apology.person == person
      and apology.day == @day
      and apology.wounds == (old @memory).wounds(person)
      and @memory.wounds(person).is_empty()
      and @memory.apologies == old @memory.apologies + [apology]
      and identical(@ledger, old @ledger)
  } else {
    @memory.apologies == old @memory.apologies
  }

  // The player is let go just when somebody has no goodwill left. Otherwise the week goes on.
  claim @week == old @week
  claim if result {
    if any person: Person { (old self).goodwill(person) <= 0 } {
      @phase is :dismissed(_) and @day == old @day
    } else {
      laws.is_next(old self, move, self)
    }
  }

  match (copy @phase, move) {
    (:morning, :carry_on) => @begin_scene(0)
    (:choosing(slight), :speak) => @speak(slight)
    (:choosing(slight), :swallow) => @swallow(slight)
    (:brink(listener, subject), :carry_on) =>
      @phase = :tirade(@ledger.burst(subject, listener, @day))
    (:tirade(outburst), :carry_on) => @hear_answer(outburst)
    (:evening, :confide(id)) => return @confide(id)
    (:evening, :apologize(person)) => return @apologize(person)
    (:spoke(..) | :swallowed(_) | :stopped(_) | :kindness(_) | :reckoning(..), :carry_on) =>
      @move_on()
    (:evening | :confided(..) | :apologized(_), :carry_on) => @move_on()
    else => return false
  }

  true
}

fn Game.earn(edit self, person: Person, goodwill: Int) {
  // These are the cards that show a change in goodwill.
  proved require @phase is :spoke(..) | :reckoning(..) | :confided(..)
    or (@phase is :stopped(_) | :kindness(_) | :apologized(_) and goodwill >= 0)

  @standings.get_or_insert(person, starting_goodwill) += goodwill
}

fn Game.begin_scene(edit self, position: Size) {
  proved require every person: Person { @goodwill(person) > 0 }

  // An overfull éclair goes off at whoever touches its subject.
  claim if @scene() is some(next) and @ledger.is_overfull(next.subject()) {
    @phase == :brink(next.speaker(), next.subject())
  }

  @phase = match @scenes().get(position) {
    none => :evening
    some(scene) if @ledger.is_overfull(scene.subject()) => :brink(scene.speaker(), scene.subject())
    some(:slight(slight)) if @memory.would_stop(slight) => :stopped(slight)
    some(:slight(slight)) => :choosing(slight)
    some(:kindness(kindness)) => :kindness(kindness)
  }

  @position = position
  if copy @phase is :kindness(kindness) and not @memory.is_hurt(kindness.friend) {
    @earn(kindness.friend, kindness_goodwill)
  } else if copy @phase is :stopped(slight) {
    @memory.keep_promise(slight, @day)
    @earn(slight.culprit, kept_promise_goodwill)
  }
}

fn Game.speak(edit self, slight: Slight) {
  proved require @phase == :choosing(slight)

  ends_job = @goodwill(slight.culprit) <= slight.barb
  reaction = @memory.reaction_to_retort(slight, ends_job)
  @ledger.speak(slight, @day)
  @memory.react(slight.culprit, reaction)
  @phase = :spoke(slight, reaction)
  @earn(slight.culprit, -slight.barb)
}

fn Game.swallow(edit self, slight: Slight) {
  proved require @phase == :choosing(slight)

  @ledger.swallow(slight, @day)
  @phase = :swallowed(slight)
}

fn Game.hear_answer(edit self, outburst: Outburst) {
  proved require @phase == :tirade(outburst)

  reaction = @memory.reaction_to_outburst(outburst)
  @memory.react(outburst.listener, reaction)
  @phase = :reckoning(outburst, reaction)
  @earn(outburst.listener, outburst.goodwill())
}

fn Game.confide(edit self, id: Int) -> Bool {
  proved require @phase == :evening
  claim if result
      and (old @ledger.remarks).get(id) is some(remark)
      and (old @ledger).is_overfull(remark.slight.gripe.subject) {
    @phase == :brink(remark.slight.culprit, remark.slight.gripe.subject)
  }

  lump = @ledger.lump_with(id) else return false
  slight = copy @ledger.remarks[id].slight

  // Even a quiet word touches the subject, which is how a player can aim an outburst.
  if @ledger.is_overfull(slight.gripe.subject) {
    @phase = :brink(slight.culprit, slight.gripe.subject)
    return true
  }

  if not @ledger.confide(id) { return false }
  hardness = lump.hardness(@day)
  @phase = :confided(slight, hardness)
  @earn(slight.culprit, quiet_word_goodwill(hardness))
  true
}

fn Game.apologize(edit self, person: Person) -> Bool {
  proved require @phase == :evening

  if not @memory.is_hurt(person) { return false }
  @phase = :apologized(@memory.apologize(person, @day))
  @earn(person, apology_goodwill)
  true
}

fn Game.move_on(edit self) {
  if @enemy() is some(person) {
    @phase = :dismissed(person)
  } else if @scene() is some(scene) {
    // An outburst ruins a kindness, but a slight that it interrupted is still stopped or answered.
    is_unanswered = @phase is :reckoning(..) and scene is :slight(_)
    @begin_scene(if is_unanswered { @position } else { @position + 1 })
  } else if @day.next() is some(tomorrow) {
    (@day, @position, @phase) = (tomorrow, 0, :morning)
  } else {
    @phase = :survived
  }
}
