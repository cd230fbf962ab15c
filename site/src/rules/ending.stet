// How a week that's survived turns out.
import ./kitchen { Person, Subject }
import ./ledger { Ledger }
import ./memory { Memory }

pub table Ending | title: Str             | epilogue: Str {
  light          | "Light as choux"       | "They know what you think, and they’re keeping you anyway."
  heavy          | "Holding together"     | "You have the job, and a few things to go over in the shower."
  leaden         | "The perfect employee" | "You carry the box home in both arms. It’s ticking."
}

// The most units that can go unsaid in each of the better endings.
pub const light_limit = 12
pub const heavy_limit = 20

pub fn ending_for(ledger: Ledger, memory: Memory) -> Ending {
  spec unsaid =
    ledger.remarks.sum(remark => if remark.fate == :held { remark.slight.units } else { 0 })
  spec is_anybody_hurt = any person: Person { memory.is_hurt(person) }
  claim if any subject: Subject { ledger.filling(subject) > 8 } {
    result == :leaden
  } else {
    (result == :light) == (unsaid <= 12 and not is_anybody_hurt)
      and (result == :leaden) == (unsaid > 20)
  }

  if Subject.all.any(subject => ledger.is_overfull(subject)) { return :leaden }
  ending = ending_by_total(ledger.total_filling())
  if ending == :light and not memory.hurt_people().is_empty() { :heavy } else { ending }
}

fn ending_by_total(units: Int) -> Ending {
  if units <= light_limit { :light } else if units <= heavy_limit { :heavy } else { :leaden }
}

expect [12, 13, 20, 21].map(ending_by_total) == [:light, :heavy, :heavy, :leaden]

// What a coworker has in mind as they say goodbye.
pub type Parting = hurt | forgiving | proud | plain

pub fn parting_for(memory: Memory, person: Person) -> Parting {
  if memory.is_hurt(person) {
    :hurt
  } else if memory.apologies.any(apology => apology.person == person) {
    :forgiving
  } else if memory.stops.any(stop => stop.slight.culprit == person) {
    :proud
  } else {
    :plain
  }
}
