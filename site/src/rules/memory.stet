// What the coworkers remember of the week.
import ./kitchen { Day, Person, Slight, Subject }
import ./outburst { Outburst }

// Something that hurt a coworker.
pub type Wound = outburst(subject: Subject, day: Day) | retort(Slight)

// What being told off does to somebody, apart from their goodwill.
pub type Reaction = unmoved | promises(Subject) | hurt(Wound)

// Nobody can be both hurt and holding a promise. A hurt coworker has the wounds since their last
// apology, oldest first.
type Stance = at_ease | promising(Subject) | hurt(List<Wound>)

// A slight that a promise stopped.
pub data Stop { day: Day, slight: Slight }

pub data Apology { day: Day, person: Person, wounds: List<Wound> }

pub type Memory {
  // Anybody who isn't in here is at ease.
  stances: Map<Person, Stance>,
  pub readonly stops: List<Stop>,
  pub readonly apologies: List<Apology>,
}
  // Nobody is hurt by nothing.
  claim every _, stance in @stances {
    if stance is :hurt(wounds) { not wounds.is_empty() }
  }

pub fn Memory.new() -> Memory { Memory { stances: Map(), stops: [], apologies: [] } }

fn Memory.stance(self, person: Person) -> Stance { @stances.get(person) else :at_ease }

pub fn Memory.promise(self, person: Person) -> Subject? {
  if @stance(person) is :promising(subject) { subject } else { none }
}

pub fn Memory.would_stop(self, slight: Slight) -> Bool {
  @promise(slight.culprit) == slight.gripe.subject
}

pub fn Memory.wounds(self, person: Person) -> List<Wound> {
  if @stance(person) is :hurt(wounds) { wounds } else { [] }
}

pub fn Memory.is_hurt(self, person: Person) -> Bool {
  // The laws call this too, so it needs claims of its own.
  claim result == (@wounds(person).size > 0)
  claim if result { @promise(person) is none }

  not @wounds(person).is_empty()
}

pub fn Memory.hurt_people(self) -> List<Person> { Person.all.filter(person => @is_hurt(person)) }

pub fn Memory.reaction_to_retort(self, slight: Slight, ends_job: Bool) -> Reaction {
  match @stance(slight.culprit) {
    :promising(_) => :hurt(:retort(slight))
    :at_ease if not ends_job => :promises(slight.gripe.subject)
    else => :unmoved
  }
}

pub fn Memory.reaction_to_outburst(self, outburst: Outburst) -> Reaction {
  verdict = outburst.goodwill()
  if verdict < 0 {
    :hurt(:outburst(outburst.subject, outburst.day))
  } else if verdict > 0 and @stance(outburst.listener) == :at_ease {
    :promises(outburst.subject)
  } else {
    :unmoved
  }
}

pub fn Memory.react(edit self, person: Person, reaction: Reaction) {
  match reaction {
    :unmoved => {}
    :promises(subject) => @stances[person] = :promising(subject)
    :hurt(wound) => @stances[person] = :hurt(@wounds(person) + [wound])
  }
}

pub fn Memory.keep_promise(edit self, slight: Slight, day: Day) {
  proved require @would_stop(slight)

  @stances[slight.culprit] = :at_ease
  @stops.push(Stop { day, slight })
}

pub fn Memory.apologize(edit self, person: Person, day: Day) -> Apology {
  proved require @is_hurt(person)

  apology = Apology { day, person, wounds: @wounds(person) }
  @stances[person] = :at_ease
  @apologies.push(apology)
  apology
}
