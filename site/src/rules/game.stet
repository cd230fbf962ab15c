// A week in the kitchen, one move at a time.
import json { Json }
import ./kitchen { Day, Person, Slight, Subject }
import ./laws
import ./ledger { Ledger }
import ./lump { Hardness }
import ./memory { Apology, Memory, Reaction, Stop }
import ./outburst { Outburst }
import ./week { Kindness, Scene, Week }

pub const starting_goodwill = 5
pub const kindness_goodwill = 1
pub const kept_promise_goodwill = 1
pub const apology_goodwill = 1

pub type Move = carry_on | speak | swallow | confide(id: Int) | apologize(Person)
pub Move is Json

pub type Phase =
  | morning
  | choosing(Slight)
  | spoke(slight: Slight, reaction: Reaction)
  | swallowed(Slight)
  // The culprit has caught themselves, as they promised to.
  | stopped(Slight)
  | kindness(Kindness)
  // Somebody has touched an overfull éclair, and nothing can stop it now.
  | brink(listener: Person, subject: Subject)
  | tirade(Outburst)
  | reckoning(outburst: Outburst, reaction: Reaction)
  | evening
  | confided(slight: Slight, hardness: Hardness)
  | apologized(Apology)
  | dismissed(Person)
  | survived

pub type Game {
  pub readonly week: Week,
  pub readonly day: Day = :monday,
  // How many of today's scenes are over.
  pub readonly position: Size = 0,
  pub readonly phase: Phase = :morning,
  pub readonly ledger: Ledger = Ledger(),
  pub readonly memory: Memory = Memory(),
  // Anybody who isn't in here still has the goodwill that they started with.
  standings: Map<Person, Int> = Map(),
}
  // An éclair bursts only if it's overfull, and nobody gets past one that is.
  claim match @phase {
    :brink(_, subject) => @ledger.is_overfull(subject)
    :choosing(slight) | :stopped(slight) => not @ledger.is_overfull(slight.gripe.subject)
    :kindness(kindness) => not @ledger.is_overfull(kindness.subject)
    else => true
  }
  // The remarks are in the order of their days, and none is from the future.
  claim every later, remark in @ledger.remarks {
    Int(remark.day) <= Int(@day)
      and every earlier in 0..later { Int(@ledger.remarks[earlier].day) <= Int(remark.day) }
  }
  claim laws.is_on_script(self)
  claim if @phase is :tirade(outburst) { outburst.day == @day }
  // Somebody's goodwill can only be gone while the player is seeing why, or has been let go for it.
  claim match @phase {
    :spoke(..) | :reckoning(..) | :confided(..) => true
    :dismissed(person) => @goodwill(person) <= 0
    else => every person: Person { @goodwill(person) > 0 }
  }

pub fn Game.new(week: Week) -> Game {
  claim result.week == week and result.day == :monday and result.phase == :morning
  claim result.ledger.remarks.is_empty() and result.ledger.outbursts.is_empty()
  claim every person: Person { result.goodwill(person) == 5 }
  claim result.memory.stops.is_empty() and result.memory.apologies.is_empty()
  claim every person: Person {
    result.memory.promise(person) is none and not result.memory.is_hurt(person)
  }

  Game { week }
}

pub fn Game.scenes(self) -> [Scene] { @week.scenes(@day) }

// This is none in the evening.
pub fn Game.scene(self) -> Scene? {
  // The laws call this too, so it needs a claim of its own.
  claim result == @week.days[Int(@day)].get(@position)

  @scenes().get(@position)
}

// The outburst that's being delivered or answered now.
pub fn Game.outburst(self) -> Outburst? {
  if @phase is :tirade(outburst) | :reckoning(outburst, _) { outburst } else { none }
}

pub fn Game.goodwill(self, person: Person) -> Int { @standings.get(person) else starting_goodwill }

// Somebody who has no goodwill left, which ends the apprenticeship.
pub fn Game.enemy(self) -> Person? { Person.all.first_where(person => @goodwill(person) <= 0) }

// How many quiet words and apologies there are to choose from now.
pub fn Game.conversations(self) -> Int {
  if @phase == :evening { @ledger.held().size + @memory.hurt_people().size } else { 0 }
}

pub fn Game.is_over(self) -> Bool { @phase is :dismissed(_) | :survived }

// A complaint is best raised while it's still about one thing.
pub table quiet_word_goodwill(hardness: Hardness) -> Int {
  :particular => 1
  :habitual   => 0
  :sweeping   => -1
}

// Returns false if the move can't be made now.
pub fn Game.play(edit self, move: Move) -> Bool {
  claim result == laws.is_allowed(old self, move)
  claim result or identical(self, old self)

  // A move that's made keeps the law on each subject.
  claim if result { laws.of_the_week(old self, move, self) }
  claim if result { laws.of_remarks(old self, move, self) }
  claim if result { laws.of_quiet_words(old self, move, self) }
  claim if result { laws.of_outbursts(old self, self) }
  claim if result { laws.of_goodwill(old self, move, self) }
  claim if result { laws.of_promises_and_hurt(old self, move, self) }
  claim if result { laws.of_stopped_slights(old self, self) }
  claim if result { laws.of_apologies(old self, move, self) }

  // The other claims are about calls that return. Only a sum too large for an Int can stop one.
  claim terminates
  claim never panics except [Game.earn, prelude.Slice.sum]

  match (copy @phase, move) {
    (:morning, :carry_on) => @begin_scene(0)
    (:choosing(slight), :speak) => @speak(slight)
    (:choosing(slight), :swallow) => @swallow(slight)
    (:brink(listener, subject), :carry_on) =>
      @phase = :tirade(@ledger.burst(subject, listener, @day))
    (:tirade(outburst), :carry_on) => @hear_answer(outburst)
    (:evening, :confide(id)) => return @confide(id)
    (:evening, :apologize(person)) => return @apologize(person)
    (:spoke(..) | :swallowed(_) | :stopped(_) | :kindness(_) | :reckoning(..), :carry_on) =>
      @move_on()
    (:evening | :confided(..) | :apologized(_), :carry_on) => @move_on()
    else => return false
  }

  true
}

fn Game.earn(edit self, person: Person, goodwill: Int) {
  // These are the cards that show a change in goodwill.
  proved require @phase is :spoke(..) | :reckoning(..) | :confided(..)
    or (@phase is :stopped(_) | :kindness(_) | :apologized(_) and goodwill >= 0)

  @standings.get_or_insert(person, starting_goodwill) += goodwill
}

fn Game.begin_scene(edit self, position: Size) {
  proved require every person: Person { @goodwill(person) > 0 }

  // An overfull éclair goes off at whoever touches its subject.
  claim if @scene() is some(next) and @ledger.is_overfull(next.subject()) {
    @phase == :brink(next.speaker(), next.subject())
  }

  @phase = match @scenes().get(position) {
    none => :evening
    some(scene) if @ledger.is_overfull(scene.subject()) => :brink(scene.speaker(), scene.subject())
    some(:slight(slight)) if @memory.would_stop(slight) => :stopped(slight)
    some(:slight(slight)) => :choosing(slight)
    some(:kindness(kindness)) => :kindness(kindness)
  }

  @position = position
  if copy @phase is :kindness(kindness) and not @memory.is_hurt(kindness.friend) {
    @earn(kindness.friend, kindness_goodwill)
  } else if copy @phase is :stopped(slight) {
    @memory.keep_promise(slight, @day)
    @earn(slight.culprit, kept_promise_goodwill)
  }
}

fn Game.speak(edit self, slight: Slight) {
  proved require @phase == :choosing(slight)

  ends_job = @goodwill(slight.culprit) <= slight.barb
  reaction = @memory.reaction_to_retort(slight, ends_job)
  @ledger.speak(slight, @day)
  @memory.react(slight.culprit, reaction)
  @phase = :spoke(slight, reaction)
  @earn(slight.culprit, -slight.barb)
}

fn Game.swallow(edit self, slight: Slight) {
  proved require @phase == :choosing(slight)

  @ledger.swallow(slight, @day)
  @phase = :swallowed(slight)
}

fn Game.hear_answer(edit self, outburst: Outburst) {
  proved require @phase == :tirade(outburst)

  reaction = @memory.reaction_to_outburst(outburst)
  @memory.react(outburst.listener, reaction)
  @phase = :reckoning(outburst, reaction)
  @earn(outburst.listener, outburst.goodwill())
}

fn Game.confide(edit self, id: Int) -> Bool {
  proved require @phase == :evening

  lump = @ledger.lump_with(id) else return false
  slight = copy @ledger.remarks[id].slight

  // Even a quiet word touches the subject, which is how a player can aim an outburst.
  if @ledger.is_overfull(slight.gripe.subject) {
    @phase = :brink(slight.culprit, slight.gripe.subject)
    return true
  }

  if not @ledger.confide(id) { return false }
  hardness = lump.hardness(@day)
  @phase = :confided(slight, hardness)
  @earn(slight.culprit, quiet_word_goodwill(hardness))
  true
}

fn Game.apologize(edit self, person: Person) -> Bool {
  proved require @phase == :evening

  if not @memory.is_hurt(person) { return false }
  @phase = :apologized(@memory.apologize(person, @day))
  @earn(person, apology_goodwill)
  true
}

fn Game.move_on(edit self) {
  if @enemy() is some(person) {
    @phase = :dismissed(person)
  } else if @scene() is some(scene) {
    // An outburst ruins a kindness, but a slight that it interrupted is still stopped or answered.
    is_unanswered = @phase is :reckoning(..) and scene is :slight(_)
    @begin_scene(if is_unanswered { @position } else { @position + 1 })
  } else if @day.next() is some(tomorrow) {
    (@day, @position, @phase) = (tomorrow, 0, :morning)
  } else {
    @phase = :survived
  }
}
