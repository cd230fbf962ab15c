// The people in the kitchen, and the things that there are to resent them for.
import json { Json }

pub table Person | label: Str | job: Str {
  odile          | "Odile"    | "the chef"
  bastien        | "Bastien"  | "the sous-chef"
  mimi           | "Mimi"     | "front of house"
  pim            | "Pim"      | "the dishwasher"
}

pub Person is Json

pub table Day | label: Str {
  monday      | "Monday"
  tuesday     | "Tuesday"
  wednesday   | "Wednesday"
  thursday    | "Thursday"
  friday      | "Friday"
  saturday    | "Saturday"
  sunday      | "Sunday"
}

pub fn Day.next(self) -> Day? { Day.all.get(Int(self) + 1) }

// Each subject has an éclair of its own.
pub table Subject | label: Str {
  credit          | "Credit"
  bench           | "Bench"
  hours           | "Hours"
  respect         | "Respect"
}

// Two complaints are similar, and so merge, when they have the same gripe.
pub table Gripe | subject: Subject {
  stealing      | :credit
  blaming       | :credit
  borrowing     | :bench
  dumping       | :bench
  overtime      | :hours
  rushing       | :hours
  misnaming     | :respect
  patronizing   | :respect
}

// Filling only comes in whole units.
pub type Units = Int where 1 <= it <= 4

// The goodwill that a retort costs if it's said out loud.
pub type Barb = Int where 1 <= it <= 3

// Something that a coworker does to the apprentice.
pub data Slight { culprit: Person, gripe: Gripe, units: Units, barb: Barb, words: Words }

pub data Words {
  // A name for the incident, such as "the lemon tart".
  matter: Text,
  // What the culprit did, worded to follow "you".
  deed: Text,
  setting: Text,
  line: Text,
  retort: Text,
  // The culprit's answer to the retort.
  comeback: Text,
  // The culprit's answer to a quiet word.
  concession: Text,
  // These take the place of the setting and the line, if a promise stops the slight.
  close_call: Text,
  second_thought: Text,
}
