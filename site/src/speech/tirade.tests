import ../rules/kitchen { Person }
import ../rules/ledger { Ledger }
import ../rules/samples { credit_outburst, slight }

test "a tirade is built from the remarks that were swallowed" {
  expect compose(credit_outburst(:pim, :wednesday)).passages == [
    Passage {
      lead_in: "",
      charge: "You steal EVERYTHING I make!",
      evidence: "On Monday you did the tart. Then you did the window. And today you did the glaze!",
      retort: "Do you know what I nearly said? “Not the glaze.”",
    },
    Passage {
      lead_in: "And another thing!",
      charge: "I mind about the order.",
      evidence: "Yesterday you did the order.",
      retort: "And did I say this? I did not: “Not the order.”",
    },
  ]
}

test "each deed is given the day that it was done" {
  var ledger = Ledger()
  for at, day in Day.all {
    ledger.swallow(slight(:pim, :dumping, 1, "pan {at + 1}"), day)
  }

  expect evidence(ledger.lumps(:bench)[0], :sunday) == [
    "On Monday you did the pan 1.",
    "On Tuesday you did the pan 2.",
    "On Wednesday you did the pan 3.",
    "On Thursday you did the pan 4.",
    "On Friday you did the pan 5.",
    "Yesterday you did the pan 6.",
    "And today you did the pan 7!",
  ]
}

test "a particular complaint turns into a sweeping one" {
  blame = credit_outburst(:pim, :wednesday).accusations[1]
  expect charge(blame, :wednesday) == "I mind about the order."
  expect charge(blame, :thursday) == "You keep handing me your mistakes."
  expect charge(blame, :saturday) == "You ALWAYS make it my fault!"
}

test "a hardened charge is still about what happened" {
  for (gripe, habitual, sweeping) in [
    (Gripe.stealing, "the credit", "steal"),
    (Gripe.blaming, "your mistakes", "my fault"),
    (Gripe.borrowing, "my things", "I own"),
    (Gripe.dumping, "your mess", "a bin"),
    (Gripe.overtime, "my time", "have a life"),
    (Gripe.rushing, "your hurry", "want it yesterday"),
    (Gripe.misnaming, "who I am", "who I am"),
    (Gripe.patronizing, "talking down", "a child"),
  ] {
    var ledger = Ledger()
    ledger.swallow(slight(:pim, gripe, 1), :monday)
    lump = ledger.lumps(gripe.subject)[0]
    expect charge(lump, :wednesday).contains(habitual)
    expect charge(lump, :friday).contains(sweeping)
  }
}

test "a complaint about Jo's name that's been aired doesn't come back in a speech" {
  var ledger = Ledger()
  ledger.swallow(slight(:mimi, :misnaming, 2, "badge"), :monday)
  expect ledger.confide(0)
  for _ in 0..3 {
    ledger.swallow(slight(:bastien, :patronizing, 3, "lecture"), :tuesday)
  }

  if not ledger.is_overfull(:respect) { panic("nine units should be too many") }

  speech = compose(ledger.burst(:respect, :bastien, :tuesday)).transcript()
  expect not speech.contains("My name is JO")
}

test "each listener hears their own worst slight, or that they're nearest" {
  expect Person.all.map(person => compose(credit_outburst(person, :wednesday)).address) == [
    "Don’t think that I’ve forgotten the order, Odile.",
    "Don’t think that I’ve forgotten the glaze, Bastien.",
    "Don’t think that I’ve forgotten the window, Mimi.",
    "You’ll do, Pim. You’re nearest.",
  ]
}

test "of equal slights on one day, the first is named, though its accusation comes second" {
  var ledger = Ledger()
  ledger.swallow(slight(:odile, :blaming, 4, "order"), :monday)
  ledger.swallow(slight(:mimi, :stealing, 3, "window"), :monday)
  ledger.swallow(slight(:mimi, :blaming, 3, "cake"), :monday)
  if not ledger.is_overfull(:credit) { panic("ten units should be too many") }

  expect compose(ledger.burst(:credit, :mimi, :monday)).address
    == "Don’t think that I’ve forgotten the window, Mimi."
}

test "a worse slight isn't named once it's been said, let out quietly or burst" {
  var ledger = Ledger()
  for _ in 0..3 { ledger.swallow(slight(:pim, :dumping, 4, "pans"), :monday) }
  if not ledger.is_overfull(:bench) { panic("twelve units should be too many") }
  _ = ledger.burst(:bench, :mimi, :monday)
  ledger.swallow(slight(:pim, :borrowing, 4, "whisk"), :tuesday)
  expect ledger.confide(3)
  ledger.speak(slight(:pim, :dumping, 4, "bucket"), :wednesday)
  ledger.speak(slight(:mimi, :dumping, 4, "cups"), :wednesday)

  ledger.swallow(slight(:pim, :borrowing, 1, "towel"), :thursday)
  for _ in 0..2 {
    ledger.swallow(slight(:odile, :dumping, 4, "taxes"), :thursday)
  }

  if not ledger.is_overfull(:bench) { panic("nine units should be too many") }

  outburst = ledger.burst(:bench, :pim, :thursday)
  expect compose(outburst).address == "Don’t think that I’ve forgotten the towel, Pim."
  expect compose(Outburst { ..outburst, listener: :mimi }).address
    == "You’ll do, Mimi. You’re nearest."
}
