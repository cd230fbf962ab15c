// The record of every retort of the week. The éclairs are worked out from it, and hold nothing of
// their own, so they can't disagree with it.
import ./kitchen { Day, Gripe, Slight, Subject }
import ./lump { Lump, Remark, merge }

// An éclair with more units than this is overfull.
pub const capacity = 8

pub type Ledger { pub readonly remarks: List<Remark> }
  claim every id, remark in @remarks { remark.id == id }

pub fn Ledger.new() -> Ledger { Ledger { remarks: [] } }

fn is_inside(remark: Remark, subject: Subject) -> Bool {
  remark.fate == :held and remark.slight.gripe.subject == subject
}

pub fn Ledger.filling(self, subject: Subject) -> Int {
  @remarks.sum(remark => if is_inside(remark, subject) { remark.slight.units } else { 0 })
}

pub fn Ledger.is_overfull(self, subject: Subject) -> Bool { @filling(subject) > capacity }

fn Ledger.inside(self, subject: Subject) -> List<Remark> {
  @remarks.filter(remark => is_inside(remark, subject))
}

// What's inside one éclair, with similar complaints merged.
pub fn Ledger.lumps(self, subject: Subject) -> List<Lump> {
  claim result.sum(lump => lump.units()) == @filling(subject)

  merge(@inside(subject))
}

pub fn Ledger.speak(edit self, slight: Slight, day: Day) {
  claim @remarks == old @remarks + [Remark { id: old @remarks.size, day, slight, fate: :spoken }]
  claim every subject: Subject { @filling(subject) == (old self).filling(subject) }

  @remarks.push(Remark { id: @remarks.size, day, slight, fate: :spoken })
}

pub fn Ledger.swallow(edit self, slight: Slight, day: Day) {
  claim @remarks == old @remarks + [Remark { id: old @remarks.size, day, slight, fate: :held }]
  claim every subject: Subject {
    @filling(subject)
      == (old self).filling(subject)
        + (if subject == slight.gripe.subject { slight.units } else { 0 })
  }

  @remarks.push(Remark { id: @remarks.size, day, slight, fate: :held })
}
