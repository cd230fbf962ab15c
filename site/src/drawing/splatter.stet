// The filling of a burst éclair, on and around the listener. There's a splat for each unit.
import ../rules/outburst { Outburst }

// Turning by this much each time spreads any number of splats evenly, like a sunflower's seeds.
const golden_angle = 2.39996

const splat = """
  M21,-2 Q33,0 21,2 Q8,4 10,10 Q12,16 7,13 Q2,11 -2,19 Q-6,27 -6,17 Q-5,6 -11,7 Q-17,8 -15,4
  Q-12,0 -22,-8 Q-32,-16 -19,-11 Q-6,-7 -5,-14 Q-5,-21 -1,-16 Q2,-10 9,-15 Q16,-20 12,-12 Q8,-4
  21,-2Z
  """

pub view Splatter(outburst: Outburst) {
  remarks = outburst.accusations.flat_map(accusation => accusation.remarks)
  flavors = remarks.flat_map(remark => List.filled(remark.slight.units, remark.slight.culprit))

  for at, culprit in flavors key at {
    angle = F64(at) * golden_angle
    distance = 52.0 + F64(at) * 6.0
    <g transform="translate({distance * angle.cos()} {1.25 * distance * angle.sin() + 12.0})">
      <g class="splat {culprit.name}" style.animation-delay="{at * 45}ms">
        <path d={splat} transform="rotate({at * 67}) scale({0.8 + F64(at % 4) * 0.15})"/>
      </g>
    </g>
  }
}
