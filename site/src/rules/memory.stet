// What the coworkers remember of the week.
import ./kitchen { Day, Person, Subject }
import ./outburst { Outburst }

// Something that hurt a coworker.
pub type Wound = outburst(subject: Subject, day: Day)

// What being told off does to somebody, apart from their goodwill.
pub type Reaction = unmoved | hurt(Wound)

// A hurt coworker has the wounds since their last apology, oldest first.
type Stance = at_ease | hurt(List<Wound>)

pub data Apology { day: Day, person: Person, wounds: List<Wound> }

pub type Memory {
  // Anybody who isn't in here is at ease.
  stances: Map<Person, Stance>,
  pub readonly apologies: List<Apology>,
}

pub fn Memory.new() -> Memory { Memory { stances: Map(), apologies: [] } }

fn Memory.stance(self, person: Person) -> Stance { @stances.get(person) else :at_ease }

pub fn Memory.wounds(self, person: Person) -> List<Wound> {
  if @stance(person) is :hurt(wounds) { wounds } else { [] }
}

pub fn Memory.is_hurt(self, person: Person) -> Bool { not @wounds(person).is_empty() }

pub fn Memory.hurt_people(self) -> List<Person> { Person.all.filter(person => @is_hurt(person)) }

pub fn Memory.reaction_to_outburst(self, outburst: Outburst) -> Reaction {
  if outburst.goodwill() < 0 { :hurt(:outburst(outburst.subject, outburst.day)) } else { :unmoved }
}

pub fn Memory.react(edit self, person: Person, reaction: Reaction) {
  match reaction {
    :unmoved => {}
    :hurt(wound) => @stances[person] = :hurt(@wounds(person) + [wound])
  }
}

pub fn Memory.apologize(edit self, person: Person, day: Day) -> Apology {
  proved require @is_hurt(person)

  apology = Apology { day, person, wounds: @wounds(person) }
  @stances[person] = :at_ease
  @apologies.push(apology)
  apology
}
