// The filling of a burst éclair, on and around the listener. There's a splat for each unit.
import ../rules/outburst { Outburst }

// Turning by this much each time spreads any number of splats evenly, like a sunflower's seeds.
const golden_angle = 2.39996

const splat = """
  M-17 -3C-21 -14 -9 -18 -2 -14C5 -21 21 -13 17 -2C21 4 15 7 12 8C14 21 4 21 5 11
  C3 7 -1 8 -1 13C2 33 -12 33 -9 11C-11 6 -23 8 -17 -3Z
  """

pub view Splatter(outburst: Outburst) {
  remarks = outburst.accusations.flat_map(accusation => accusation.remarks)
  flavors = remarks.flat_map(remark => List.filled(remark.slight.units, remark.slight.culprit))

  for at, culprit in flavors key at {
    angle = F64(at) * golden_angle
    distance = 52.0 + F64(at) * 6.0
    <g transform="translate({distance * angle.cos()} {1.25 * distance * angle.sin() + 12.0})">
      <g class="splat {culprit.name}" style.animation-delay="{at * 45}ms">
        <path d={splat} transform="rotate({at % 3 * 20 - 20}) scale({1.0 + F64(at % 4) * 0.15})"/>
      </g>
    </g>
  }
}
