// What comes out of a burst éclair, and how the listener judges it.
import ./kitchen { Day, Person, Subject }
import ./laws
import ./lump { Lump, Remark }

// Each lump that was in the éclair becomes one accusation.
pub data Outburst { day: Day, subject: Subject, listener: Person, accusations: List<Lump> }

// What a listener makes of one accusation.
pub data Judgment {
  owned: List<Remark>,
  disowned: List<Remark>,
  // Whether it said "always" about something that they did once, or never did.
  is_overblown: Bool,
}

pub fn Outburst.units(self) -> Int { @accusations.sum(accusation => accusation.units()) }

// The listener's own slight with the most units, and the earliest of equals. It's only looked for
// in this outburst, since any other has been aired already, and mustn't burst again.
pub fn Outburst.worst_offense(self) -> Remark? {
  claim if result is some(worst) {
    worst.slight.culprit == @listener
      and any accusation in @accusations { accusation.remarks.has(worst) }
  }

  // None of theirs is passed over. Remarks are numbered in the order that they happened.
  claim every accusation in @accusations {
    every other in accusation.remarks {
      if other.slight.culprit == @listener {
        result is some(worst)
          and other.slight.units <= worst.slight.units
          and (other.slight.units < worst.slight.units or worst.id <= other.id)
      }
    }
  }

  @accusations
    .flat_map(accusation => accusation.remarks)
    .filter(remark => remark.slight.culprit == @listener)
    .min_by(remark => (-remark.slight.units, remark.id))
}

pub fn Outburst.judge(self, accusation: Lump) -> Judgment {
  // Listeners own up to all that they did, and to nothing that anyone else did.
  claim every remark: Remark {
    result.owned.has(remark)
      == (accusation.remarks.has(remark) and remark.slight.culprit == @listener)
  }

  claim every remark: Remark {
    result.disowned.has(remark)
      == (accusation.remarks.has(remark) and remark.slight.culprit != @listener)
  }

  claim result.owned.size + result.disowned.size == accusation.remarks.size
  claim result.goodwill() == laws.score(self, accusation)

  var owned = List<Remark>(), disowned = List<Remark>()
  for remark in accusation.remarks {
    if remark.slight.culprit == @listener { owned.push(remark) } else { disowned.push(remark) }
  }

  is_overblown = accusation.hardness(@day) == :sweeping and owned.size < 2
  Judgment { owned, disowned, is_overblown }
}

pub fn Judgment.goodwill(self) -> Int {
  @owned.size - @disowned.size - (if @is_overblown { 1 } else { 0 })
}

// The verdict, which is how much the listener's goodwill rises, or falls if it's negative.
pub fn Outburst.goodwill(self) -> Int {
  claim result == @accusations.sum(accusation => laws.score(self, accusation))

  @accusations.sum(accusation => @judge(accusation).goodwill())
}

// Nobody thanks you for blaming them for other people's doing, or holds the plain truth against
// you.
pub proof fn listeners_are_fair(outburst: Outburst, accusation: Lump) {
  require not accusation.remarks.is_empty()
  claim if accusation.remarks.all(remark => remark.slight.culprit != outburst.listener) {
    outburst.judge(accusation).goodwill() < 0
  }

  claim if accusation.remarks.all(remark => remark.slight.culprit == outburst.listener) {
    outburst.judge(accusation).goodwill() >= 0
  }
}
