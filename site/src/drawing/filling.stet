// Lays an éclair's filling out along its length, with a dollop for each unit.
import ../rules/kitchen { Day, Gripe, Person }
import ../rules/ledger { capacity }
import ../rules/lump { Hardness, Lump }

const middle = 160.0
const usual_pitch = 30.0
const widest_filling = 276.0
const lump_gap = 12.0

pub data Dollop { remark: Int, unit: Int, culprit: Person, x: F64 }

// The cream that binds one lump's dollops together.
pub data Band { key gripe: Gripe, hardness: Hardness, left: F64, right: F64 }

pub data Filling { dollops: List<Dollop> = [], bands: List<Band> = [], vacancies: List<F64> = [] }

pub fn lay_out(lumps: [Lump], today: Day) -> Filling {
  units = lumps.sum(lump => lump.units())
  places = F64(max(units, capacity))
  pitch = min(usual_pitch, widest_filling / places)
  gaps = lumps.size - (if units >= capacity { 1 } else { 0 })
  var filling = Filling {}, x = middle - (pitch * places + lump_gap * F64(gaps)) / 2.0
  for lump in lumps {
    left = x
    for remark in lump.remarks {
      for unit in 0..remark.slight.units {
        culprit = remark.slight.culprit
        filling.dollops.push(Dollop { remark: remark.id, unit, culprit, x: x + pitch / 2.0 })
        x += pitch
      }
    }

    filling.bands.push(Band { gripe: lump.gripe, hardness: lump.hardness(today), left, right: x })
    x += lump_gap
  }

  for place in 0..capacity - units { filling.vacancies.push(x + pitch * (F64(place) + 0.5)) }
  filling
}

// The jagged outline of a lump that has set hard, as a polygon's points.
pub fn Band.shards(self) -> Text {
  teeth = ((@right - @left) / 18.0).to_int_clamped(2, 16) * 2
  var top = "", bottom = ""
  for at in 0..=teeth {
    x = (@left + (@right - @left) * F64(at) / F64(teeth)).to_fixed(1)
    reach = if at % 2 == 1 { 15 } else { 21 + at * 5 % 7 }
    top += " {x},{-reach}"
    bottom = " {x},{reach}{bottom}"
  }

  "{@left - 7.0},0{top} {@right + 7.0},0{bottom}"
}
