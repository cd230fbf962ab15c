import ./lump { Hardness }
import ./samples { slight }

test "a swallowed remark fills its own éclair, and a spoken one fills none" {
  var ledger = Ledger()
  ledger.swallow(slight(:bastien, :stealing, 3), :monday)
  ledger.speak(slight(:odile, :blaming, 4), :monday)
  ledger.swallow(slight(:mimi, :rushing, 2), :monday)
  expect Subject.all.map(subject => ledger.filling(subject)) == [3, 0, 2, 0]
}

test "similar complaints merge, whoever caused them" {
  var ledger = Ledger()
  ledger.swallow(slight(:bastien, :stealing, 3), :monday)
  ledger.swallow(slight(:bastien, :blaming, 1), :monday)
  ledger.swallow(slight(:mimi, :stealing, 2), :tuesday)
  expect ledger.lumps(:credit).map(lump => lump.units()) == [5, 1]
  expect ledger.lumps(:credit)[0].remarks.map(remark => remark.id) == [0, 2]
  expect ledger.lumps(:bench).is_empty()
}

test "an éclair holds eight units, and is overfull at nine" {
  var ledger = Ledger()
  for _ in 0..2 { ledger.swallow(slight(:pim, :dumping, 4), :monday) }
  expect not ledger.is_overfull(:bench)
  ledger.swallow(slight(:pim, :borrowing, 1), :monday)
  expect ledger.is_overfull(:bench)
}

test "a lone complaint hardens as the nights pass" {
  var ledger = Ledger()
  ledger.swallow(slight(:pim, :dumping, 1), :tuesday)
  lump = ledger.lumps(:bench)[0]
  expect lump.hardness(:wednesday) == :particular
  expect lump.hardness(:thursday) == :habitual
  expect lump.hardness(:friday) == :habitual
  expect lump.hardness(:saturday) == :sweeping
}

test "a complaint hardens sooner in company" {
  var ledger = Ledger()
  ledger.swallow(slight(:pim, :dumping, 1), :monday)
  ledger.swallow(slight(:mimi, :dumping, 1), :tuesday)
  expect ledger.lumps(:bench)[0].hardness(:tuesday) == :habitual
  ledger.swallow(slight(:mimi, :dumping, 1), :wednesday)
  expect ledger.lumps(:bench)[0].hardness(:wednesday) == :sweeping
}

test "letting out the oldest remark softens the rest most" {
  for (id, hardness) in [(0, Hardness.particular), (1, Hardness.habitual)] {
    var ledger = Ledger()
    ledger.swallow(slight(:pim, :dumping, 1), :monday)
    ledger.swallow(slight(:mimi, :dumping, 1), :thursday)
    expect ledger.lumps(:bench)[0].hardness(:thursday) == :sweeping
    expect ledger.confide(id)
    expect ledger.lumps(:bench)[0].hardness(:thursday) == hardness
  }
}

test "a quiet word lets out one remark, once" {
  var ledger = Ledger()
  ledger.swallow(slight(:pim, :dumping, 3), :monday)
  ledger.swallow(slight(:pim, :dumping, 2), :monday)
  ledger.speak(slight(:pim, :dumping, 1), :monday)
  expect ledger.confide(0) and ledger.filling(:bench) == 2
  for id in [0, 2, 3, -1] { expect not ledger.confide(id) }
  expect ledger.filling(:bench) == 2
}

fn ids(outburst: Outburst) -> List<List<Int>> {
  outburst.accusations.map(accusation => accusation.remarks.map(remark => remark.id))
}

test "a second outburst has nothing that was already aired" {
  var ledger = Ledger()
  for _ in 0..4 { ledger.swallow(slight(:pim, :dumping, 3), :monday) }
  ledger.swallow(slight(:odile, :overtime, 2), :monday)
  expect ledger.confide(1)
  expect ids(ledger.burst(:bench, :mimi, :monday)) == [[0, 2, 3]]

  ledger.swallow(slight(:pim, :borrowing, 4), :tuesday)
  ledger.swallow(slight(:pim, :dumping, 4), :tuesday)
  ledger.swallow(slight(:pim, :borrowing, 4), :tuesday)
  expect ids(ledger.burst(:bench, :pim, :tuesday)) == [[5, 7], [6]]
  expect Subject.all.map(subject => ledger.filling(subject)) == [0, 0, 2, 0]
}
