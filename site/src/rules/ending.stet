// How a week that's survived turns out.
import ./kitchen { Subject }
import ./ledger { Ledger }

pub table Ending | title: Str             | epilogue: Str {
  light          | "Light as choux"       | "They know what you think, and they’re keeping you anyway."
  heavy          | "Holding together"     | "You have the job, and a few things to go over in the shower."
  leaden         | "The perfect employee" | "You carry the box home in both arms. It’s ticking."
}

// The most units that can go unsaid in each of the better endings.
pub const light_limit = 12
pub const heavy_limit = 20

pub fn ending_for(ledger: Ledger) -> Ending {
  spec unsaid =
    ledger.remarks.sum(remark => if remark.fate == :held { remark.slight.units } else { 0 })
  claim if any subject: Subject { ledger.filling(subject) > 8 } {
    result == :leaden
  } else {
    (result == :light) == (unsaid <= 12) and (result == :leaden) == (unsaid > 20)
  }

  // Nobody who's about to burst is told that people know what they think.
  claim if result == :light {
    every subject: Subject { not ledger.is_overfull(subject) }
  }

  if Subject.all.any(subject => ledger.is_overfull(subject)) { return :leaden }
  ending_by_total(ledger.total_filling())
}

fn ending_by_total(units: Int) -> Ending {
  if units <= light_limit { :light } else if units <= heavy_limit { :heavy } else { :leaden }
}

expect [12, 13, 20, 21].map(ending_by_total) == [:light, :heavy, :heavy, :leaden]
