import ../rules/kitchen { Units }
import ../rules/ledger { Ledger }
import ../rules/samples { slight }

test "dollops can be counted, and lie in their own lump, in the shell" (
  swallowed: List<(Bool, Units)>,
) {
  var ledger = Ledger()
  for (is_blame, units) in swallowed {
    // An overfull éclair bursts before anything more can go in.
    if ledger.is_overfull(:credit) { break }
    ledger.swallow(slight(:pim, if is_blame { :blaming } else { :stealing }, units), :monday)
  }

  filling = lay_out(ledger.lumps(:credit), :monday)
  expect filling.dollops.size == ledger.filling(:credit)
  places = filling.dollops.map(dollop => dollop.x) + filling.vacancies
  expect places.size == max(ledger.filling(:credit), 8) and places.all(x => 20.0 < x < 300.0)
  for at in 1..places.size { expect places[at] - places[at - 1] > 22.0 }
  for dollop in filling.dollops {
    band = filling.bands.first_where(around => around.left < dollop.x < around.right)
    expect band?.gripe == ledger.remarks[dollop.remark].slight.gripe
  }
}
