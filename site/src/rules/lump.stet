// Remarks, and the lumps that they merge into inside an éclair.
import ./kitchen { Day, Gripe, Slight }
import ./laws

// A retort is spoken at once, or swallowed and held. A held one can later be aired, in a quiet word
// or in an outburst, which is given by its place among the week's outbursts.
pub type Fate = spoken | held | confided | burst(Int)

// A retort that came to mind, and what has become of it.
pub data Remark { key id: Int, day: Day, slight: Slight, fate: Fate }

// All the held remarks that share a gripe. A lump keeps its remarks whole, so that merging can lose
// neither a unit nor the name of whoever caused it.
pub data Lump { key gripe: Gripe, remarks: List<Remark> }

pub type Hardness = particular | habitual | sweeping

pub fn Lump.units(self) -> Int { @remarks.sum(remark => remark.slight.units) }

// Merges similar remarks. The lumps, and the remarks in each, stay in the order that they came.
pub fn merge(remarks: [Remark]) -> List<Lump> {
  // No filling is lost or gained.
  claim result.sum(lump => lump.units()) == remarks.sum(remark => remark.slight.units)

  // Each lump is made of remarks that were given, and that share its gripe.
  claim every lump in result {
    not lump.remarks.is_empty()
      and every remark in lump.remarks { remarks.has(remark) and remark.slight.gripe == lump.gripe }
  }

  // No remark is left out, and no two lumps are left that should have merged.
  claim every remark in remarks {
    any lump in result { lump.remarks.has(remark) }
  }

  claim every later in 0..result.size {
    every earlier in 0..later { result[earlier].gripe != result[later].gripe }
  }

  // A lump has each of its remarks once, and in order, so its first is its oldest.
  claim every lump in result {
    lump.remarks == remarks.filter(remark => remark.slight.gripe == lump.gripe)
  }

  var lumps = List<Lump>()
  for remark in remarks {
    gripe = remark.slight.gripe
    if lumps.find_where(lump => lump.gripe == gripe) is some(at) {
      lumps[at].remarks.push(remark)
    } else {
      lumps.push(Lump { gripe, remarks: [remark] })
    }
  }

  lumps
}

// A lump sets a little with each remark that joins it, and with each night since its oldest one.
pub fn Lump.hardness(self, today: Day) -> Hardness {
  claim if not @remarks.is_empty() { result == laws.hardness_due(@remarks, today) }

  oldest = @remarks.first() else return :particular
  hardness_after(@remarks.size - 1 + Int(today) - Int(oldest.day))
}

table hardness_after(steps: Int) -> Hardness {
  ..2  => :particular
  2..4 => :habitual
  else => :sweeping
}

pub proof fn waiting_never_softens(lump: Lump, earlier: Day, later: Day) {
  claim if Int(earlier) <= Int(later) { Int(lump.hardness(earlier)) <= Int(lump.hardness(later)) }
}
