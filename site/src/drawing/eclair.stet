// An éclair, split along its side so that the filling can be counted.
import ../rules/kitchen { Day }
import ../rules/ledger { capacity }
import ../rules/lump { Lump }
import ./filling { Band, Dollop, lay_out }

const lid = """
  M16 -24C10 -46 34 -58 62 -58C120 -62 200 -62 258 -58C286 -58 310 -46 304 -24
  C302 -16 290 -16 276 -17C200 -21 120 -21 44 -17C30 -16 18 -16 16 -24Z
  """

const glaze = """
  M24 -44C32 -58 50 -61 66 -61C120 -66 200 -66 254 -61C270 -61 288 -58 296 -44
  C296 -34 282 -40 272 -38C262 -36 262 -27 252 -28C242 -29 246 -40 230 -39C210 -38 206 -34 190 -36
  C176 -38 170 -40 160 -37C152 -34 154 -26 144 -26C134 -26 138 -39 122 -39C104 -39 100 -33 86 -35
  C72 -37 70 -40 58 -37C44 -33 24 -34 24 -44Z
  """

const base = """
  M14 18C16 10 30 13 44 14C120 18 200 18 276 14C290 13 304 10 306 18
  C310 38 286 46 258 46H62C34 46 10 38 14 18Z
  """

// `piped` is the id of a remark that's going in now.
pub view Eclair(lumps: List<Lump>, today: Day, piped: Int?, has_burst: Bool) {
  live filling = lay_out(lumps, today)
  live excess = max(@filling.dollops.size - capacity, 0)

  <svg class="eclair" viewBox="0 -76 320 136" aria-hidden="true">
    <path class="doily" d="M10 34H310L300 56H20Z"/>
    <path class="pleats" d="M22 47H298"/>
    <g class.straining={@excess > 0} class.shut={lumps.is_empty()} class.burst={has_burst}>
      <rect class="hollow" x="24" y="-24" width="272" height="48" rx="20"/>
      <path class="choux" d={base}/>
      <path class="ridges" d="M40 28Q90 35 130 32M170 33Q230 35 280 27M96 40H214"/>
      <g class="lid" style.rotate="{-@excess}deg" style.translate="0 {-2 * @excess}px">
        <path class="choux" d={lid}/>
        <path class="glaze" d={glaze}/>
        <path class="shine" d="M52 -52Q100 -58 150 -57M166 -57H182"/>
      </g>
      for at, x in @filling.vacancies key at { <circle class="vacancy" cx={x} r="9"/> }
      for band in @filling.bands { <Cream band={band}/> }
      for dollop in @filling.dollops key (dollop.remark, dollop.unit) { <Unit dollop={dollop}/> }
    </g>
    if @filling.dollops.first_where(dollop => dollop.remark == piped) is some(first) {
      <PipingBag x={first.x} units={@filling.dollops.count(dollop => dollop.remark == piped)}/>
    }
  </svg>
}

view Cream(band: Band) {
  if band.hardness == :sweeping {
    <polygon class="cream sweeping" points={band.shards()}/>
  } else {
    <rect
      class="cream {band.hardness.name}"
      x={band.left - 4.0}
      y="-19"
      width={band.right - band.left + 8.0}
      height="38"
      rx={if band.hardness == :particular { 19 } else { 5 }}
    />
  }
}

view Unit(dollop: Dollop) {
  <g
    class="dollop {dollop.culprit.name}"
    style.translate="{dollop.x}px"
    style.animation-delay="{300 + dollop.unit * 170}ms"
  >
    <path d="M0 13C-17 13 -16 -6 -6 -10Q0 -12 2 -17Q5 -12 8 -9C16 -3 16 13 0 13Z"/>
    <text y="6">{dollop.culprit.label.first_bytes(1)}</text>
  </g>
}

view PipingBag(x: F64, units: Int) {
  <g transform="translate({x} -16)">
    <g class="bag" style.--travel="{(units - 1) * 28}px">
      <g transform="rotate(18)">
        <path
          fill="#fffdf7"
          d="M-8 -20L-36 -90C-40 -116 -14 -120 -5 -126L-14 -144H14L5 -126C14 -120 40 -116 36 -90L8 -20Z"
        />
        <path fill="#b9c2c7" d="M-3 0L-9 -22H9L3 0Z"/>
        <path fill="none" d="M-8 -126H8M-20 -96L-9 -58"/>
      </g>
    </g>
  </g>
}
