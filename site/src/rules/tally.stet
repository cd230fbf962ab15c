// Where the week's filling went.
import ./lump { Remark }

pub data Tally { confided: Int = 0, burst: Int = 0, held: Int = 0 }

pub fn Tally.swallowed(self) -> Int { @confided + @burst + @held }

pub fn Tally.new(remarks: [Remark]) -> Tally {
  // Every unit that was swallowed is accounted for.
  claim result.swallowed()
    == remarks.sum(remark => if remark.fate == :spoken { 0 } else { remark.slight.units })

  // Each is counted under what really became of it.
  claim result.held
    == remarks.sum(remark => if remark.fate == :held { remark.slight.units } else { 0 })
  claim result.confided
    == remarks.sum(remark => if remark.fate == :confided { remark.slight.units } else { 0 })
  claim result.burst
    == remarks.sum(remark => if remark.fate is :burst(_) { remark.slight.units } else { 0 })

  var tally = Tally {}
  for remark in remarks {
    match remark.fate {
      :spoken => continue
      :confided => tally.confided += remark.slight.units
      :burst(_) => tally.burst += remark.slight.units
      :held => tally.held += remark.slight.units
    }
  }

  tally
}
