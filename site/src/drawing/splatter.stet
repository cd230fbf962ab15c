// The filling of a burst éclair, on and around the listener. There's a splat for each unit.
import ../rules/outburst { Outburst }

// Turning by this much each time spreads any number of splats evenly, like a sunflower's seeds.
const golden_angle = 2.39996

const splat = """
  M-9 -9C-12 -22 2 -22 2 -12C8 -20 20 -13 12 -5C24 -4 22 9 11 7C14 16 8 15 5 12
  C7 32 -6 32 -4 12C-14 20 -21 9 -12 4C-24 1 -21 -12 -9 -9Z
  """

pub view Splatter(outburst: Outburst) {
  remarks = outburst.accusations.flat_map(accusation => accusation.remarks)
  flavors = remarks.flat_map(remark => List.filled(remark.slight.units, remark.slight.culprit))

  for at, culprit in flavors key at {
    angle = F64(at) * golden_angle
    distance = 52.0 + F64(at) * 6.0
    <g transform="translate({distance * angle.cos()} {1.25 * distance * angle.sin() + 12.0})">
      <g class="splat {culprit.name}" style.animation-delay="{at * 45}ms">
        <path d={splat} transform="rotate({at % 3 * 20 - 20}) scale({1.0 + F64(at % 4) * 0.15})"/>
      </g>
    </g>
  }
}
