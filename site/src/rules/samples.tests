import ./kitchen { Day, Gripe, Person, Slight, Units, Words }
import ./ledger { Ledger }
import ./outburst { Outburst }

// A slight whose words are all made from `name`, so that a test can tell where they end up.
pub fn slight(culprit: Person, gripe: Gripe, units: Units, name: Str = "thing") -> Slight {
  words = Words {
    matter: "the {name}",
    deed: "did the {name}",
    setting: "",
    line: "",
    retort: "Not the {name}.",
    comeback: "",
    concession: "",
    close_call: "",
    second_thought: "",
  }

  Slight { culprit, gripe, units, barb: 2, words }
}

// An outburst with three remarks about stolen credit, and one about blame.
pub fn credit_outburst(listener: Person, day: Day) -> Outburst {
  var ledger = Ledger()
  ledger.swallow(slight(:bastien, :stealing, 2, "tart"), :monday)
  ledger.swallow(slight(:mimi, :stealing, 1, "window"), :monday)
  ledger.swallow(slight(:odile, :blaming, 4, "order"), :tuesday)
  ledger.swallow(slight(:bastien, :stealing, 3, "glaze"), :wednesday)
  if not ledger.is_overfull(:credit) { panic("ten units should be too many") }
  ledger.burst(:credit, listener, day)
}
