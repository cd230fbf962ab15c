// The record of every retort of the week. The éclairs are worked out from it, and hold nothing of
// their own, so they can't disagree with it.
import ./kitchen { Day, Gripe, Person, Slight, Subject }
import ./lump { Lump, Remark, merge }
import ./outburst { Outburst }

// An éclair with more units than this is overfull.
pub const capacity = 8

pub type Ledger { pub readonly remarks: List<Remark>, pub readonly outbursts: List<Outburst> }
  claim every id, remark in @remarks { remark.id == id }
  // Every accusation is made of remarks that were being held. Each one's entry names that outburst
  // as its only fate, so it wasn't also spoken, confided or part of another outburst.
  claim every number, outburst in @outbursts {
    every accusation in outburst.accusations {
      not accusation.remarks.is_empty() and every remark in accusation.remarks {
        is_inside(remark, outburst.subject)
          and @remarks.get(remark.id) == Remark { ..remark, fate: :burst(number) }
      }
    }
  }
  // No remark is put down as burst unless that outburst really aired it.
  claim every remark in @remarks {
    if remark.fate is :burst(number) {
      0 <= number < @outbursts.size and mentions(@outbursts[number], remark.id)
    }
  }

pub fn Ledger.new() -> Ledger { Ledger { remarks: [], outbursts: [] } }

fn is_inside(remark: Remark, subject: Subject) -> Bool {
  remark.fate == :held and remark.slight.gripe.subject == subject
}

pub fn Ledger.held(self) -> List<Remark> { @remarks.filter(remark => remark.fate == :held) }

pub fn Ledger.filling(self, subject: Subject) -> Int {
  claim result
    == @remarks
      .filter(remark => remark.fate == :held and remark.slight.gripe.subject == subject)
      .sum(remark => remark.slight.units)

  @remarks.sum(remark => if is_inside(remark, subject) { remark.slight.units } else { 0 })
}

pub fn Ledger.total_filling(self) -> Int {
  // Every held unit is in exactly one éclair.
  claim result == @remarks.sum(remark => if remark.fate == :held { remark.slight.units } else { 0 })

  Subject.all.sum(subject => @filling(subject))
}

pub fn Ledger.is_overfull(self, subject: Subject) -> Bool {
  claim result == (@filling(subject) >= 9)

  @filling(subject) > capacity
}

fn Ledger.inside(self, subject: Subject) -> List<Remark> {
  @remarks.filter(remark => is_inside(remark, subject))
}

// The remarks that should have merged into one lump.
pub spec fn Ledger.held_about(self, gripe: Gripe) -> [Remark] {
  @remarks.filter(remark => remark.fate == :held and remark.slight.gripe == gripe)
}

// What's inside one éclair, with similar complaints merged.
pub fn Ledger.lumps(self, subject: Subject) -> List<Lump> {
  claim result.sum(lump => lump.units()) == @filling(subject)
  claim every lump in result {
    lump.gripe.subject == subject and lump.remarks == @held_about(lump.gripe)
  }

  prove every gripe: Gripe {
    if gripe.subject == subject {
      @inside(subject).filter(remark => remark.slight.gripe == gripe) == @held_about(gripe)
    }
  } by {
    gripe_is_in_one_eclair(@remarks, gripe)
  }

  merge(@inside(subject))
}

proof fn gripe_is_in_one_eclair(remarks: [Remark], gripe: Gripe) {
  spec inside = remarks.filter(remark => is_inside(remark, gripe.subject))
  claim inside.filter(remark => remark.slight.gripe == gripe)
    == remarks.filter(remark => remark.fate == :held and remark.slight.gripe == gripe)

  if not remarks.is_empty() { gripe_is_in_one_eclair(remarks[..remarks.size - 1], gripe) }
}

pub fn Ledger.all_lumps(self) -> List<Lump> {
  claim every lump in result { lump.remarks == @held_about(lump.gripe) }
  claim every remark in @held() {
    any lump in result { lump.remarks.has(remark) }
  }

  Subject.all.flat_map(subject => @lumps(subject))
}

// The lump that a remark is in, or none if it isn't being held.
pub fn Ledger.lump_with(self, id: Int) -> Lump? {
  claim (result is not none) == (@remarks.get(id)?.fate == :held)
  claim if result is some(lump) { lump.remarks == @held_about(@remarks[id].slight.gripe) }

  @all_lumps().first_where(lump => lump.remarks.any(remark => remark.id == id))
}

pub fn Ledger.speak(edit self, slight: Slight, day: Day) {
  claim @remarks == old @remarks + [Remark { id: old @remarks.size, day, slight, fate: :spoken }]
  claim every subject: Subject { @filling(subject) == (old self).filling(subject) }

  @remarks.push(Remark { id: @remarks.size, day, slight, fate: :spoken })
}

pub fn Ledger.swallow(edit self, slight: Slight, day: Day) {
  claim @remarks == old @remarks + [Remark { id: old @remarks.size, day, slight, fate: :held }]
  claim every subject: Subject {
    @filling(subject)
      == (old self).filling(subject)
        + (if subject == slight.gripe.subject { slight.units } else { 0 })
  }

  @remarks.push(Remark { id: @remarks.size, day, slight, fate: :held })
}

// Lets one held remark out, and returns false if there's no such remark.
pub fn Ledger.confide(edit self, id: Int) -> Bool {
  claim result == ((old @remarks).get(id)?.fate == :held)
  claim @remarks.size == old @remarks.size and @outbursts == old @outbursts
  claim every at, remark in old @remarks {
    @remarks[at]
      == (if result and at == id { Remark { ..remark, fate: :confided } } else { remark })
  }

  if @remarks.get(id)?.fate != :held { return false }
  @remarks[id].fate = :confided
  true
}

// Empties an éclair at the listener.
pub fn Ledger.burst(edit self, subject: Subject, listener: Person, day: Day) -> Outburst {
  proved require @is_overfull(subject)
  claim result.subject == subject and result.listener == listener and result.day == day
  claim @outbursts == old @outbursts + [result]
  claim result.accusations == (old self).lumps(subject)

  // Every unit comes out, and no other remark is disturbed.
  claim result.units() == (old self).filling(subject) and @filling(subject) == 0
  claim @remarks.size == old @remarks.size
  claim every id, remark in old @remarks {
    @remarks[id]
      == (if is_inside(remark, subject) {
        Remark { ..remark, fate: :burst(old @outbursts.size) }
      } else {
        remark
      })
  }

  outburst = Outburst { day, subject, listener, accusations: @lumps(subject) }
  number = @outbursts.size
  for edit remark in @remarks {
    if is_inside(remark, subject) { remark.fate = :burst(number) }
  }

  @outbursts.push(outburst)
  outburst
}

// Nobody has to hear the same remark in two outbursts, or one that was said in any other way.
pub proof fn nothing_bursts_again(ledger: Ledger, first: Int, second: Int, id: Int) {
  require 0 <= first < ledger.outbursts.size and 0 <= second < ledger.outbursts.size
  require mentions(ledger.outbursts[first], id)
  claim ledger.remarks[id].fate is not :spoken | :confided | :held
  claim if mentions(ledger.outbursts[second], id) { first == second }
}

// Nobody is reminded of somebody else's slight, or of one that was aired in any other way.
pub proof fn only_their_own_unaired_slight_is_named(ledger: Ledger, number: Int) {
  require 0 <= number < ledger.outbursts.size

  spec outburst = ledger.outbursts[number]
  claim if outburst.worst_offense() is some(worst) {
    ledger.remarks.get(worst.id) is some(entry)
      and entry.slight == worst.slight
      and entry.slight.culprit == outburst.listener
      and entry.slight.gripe.subject == outburst.subject
      and entry.fate == :burst(number)
  }
}

spec fn mentions(outburst: Outburst, id: Int) -> Bool {
  any accusation in outburst.accusations {
    any remark in accusation.remarks { remark.id == id }
  }
}
