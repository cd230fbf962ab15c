// What hangs on the kitchen's wall.

// The sky at each scene of the day, and then in the evening.
const skies: List<Literal> = ["#f6b9a0", "#fbe0a8", "#bfe2f2", "#9fd2ee", "#f7c27c", "#29355e"]

pub view Skylight(hour: Int) {
  is_night = hour >= skies.size - 1

  <svg class="inked fixture" viewBox="0 0 240 200" aria-hidden="true">
    <path fill={skies[min(hour, skies.size - 1)]} d="M30 186V96A90 84 0 0 1 210 96V186Z"/>
    if is_night {
      <path fill="#fff3c4" stroke="none" d="M82 44A20 20 0 1 0 102 72A19 19 0 0 1 82 44Z"/>
    } else {
      <circle
        cx={60 + hour * 30}
        cy={46 + (hour - 2) * (hour - 2) * 16}
        r="16"
        fill="#fff8d6"
        stroke="none"
      />
    }
    <path
      fill="#3a221838"
      stroke="none"
      d="M30 186V146L52 126L74 146V134H84V150H104L114 120H150L160 150H172V128H182V140L210 152V186Z"
    />
    <path
      fill="none"
      stroke="#2f6a62"
      stroke-width="7"
      d="M30 186V96A90 84 0 0 1 210 96V186M120 12V186M30 98H210"
    />
    <rect x="18" y="183" width="204" height="12" rx="3" fill="#fffaf0"/>
  </svg>
}

pub view Pans() {
  <svg class="inked fixture" viewBox="0 0 240 200" aria-hidden="true">
    <path stroke-width="5" d="M4 16H236"/>
    for (x, y, radius) in [(36, 100, 32), (102, 74, 23), (158, 62, 17), (210, 90, 26)] key x {
      <rect x={x - 4} y="10" width="8" height={y} rx="4" fill="#74594a"/>
      <circle cx={x} cy={y} r={radius} fill="#d9814a"/>
      <circle cx={x} cy={y} r={radius - 7} fill="#eba06b" stroke="#b9622f" stroke-width="2"/>
    }
  </svg>
}
