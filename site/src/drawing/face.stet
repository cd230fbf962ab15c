// The expressions that everybody shares. A face is drawn around the point between its eyes.

pub table Mood | brows: Str                                      | mouth: Str                                     | is_gaping: Bool = false {
  calm         | "M-30 -16Q-21 -21 -12 -17M12 -17Q21 -21 30 -16" | "M-11 33Q0 37 11 33"
  warm         | "M-30 -17Q-21 -25 -12 -20M12 -20Q21 -25 30 -17" | "M-16 29Q0 32 16 29Q12 44 0 44Q-12 44 -16 29Z" | true
  smug         | "M-30 -14L-12 -14M12 -21Q22 -31 31 -20"         | "M-13 34Q5 39 17 27"
  cross        | "M-31 -21L-10 -11M10 -11L31 -21"                | "M-13 38Q0 28 13 38"
  sheepish     | "M-30 -12Q-19 -14 -12 -22M12 -22Q19 -14 30 -12" | "M-10 36Q-5 31 0 35Q5 38 10 33"
  shocked      | "M-31 -23Q-22 -32 -12 -27M12 -27Q22 -32 31 -23" | "M0 29C12 29 12 50 0 50C-12 50 -12 29 0 29Z"   | true
  gulping      | "M-31 -14L-11 -20M11 -20L31 -14"                | "M-7 34H7M-9 29Q-6 34 -9 39M9 29Q6 34 9 39"
  shouting     | "M-33 -25L-9 -12M9 -12L33 -25"                  | "M-25 24Q0 17 25 24Q24 55 0 55Q-24 55 -25 24Z" | true
}

pub view Face(mood: Mood) {
  <g data-mood={mood.name}>
    <g fill="#e2544f" opacity="0.3" stroke="none">
      <circle cx="-35" cy="20" r="10"/>
      <circle cx="35" cy="20" r="10"/>
    </g>
    <path fill="none" stroke-width="4" d={mood.brows}/>
    <Eyes mood={mood}/>
    <path fill="none" d="M-2 6Q-10 18 1 18"/>
    <path fill={if mood.is_gaping { "#7c1f2c" } else { "none" }} d={mood.mouth}/>
  </g>
}

view Eyes(mood: Mood) {
  match mood {
    :warm => <path fill="none" d="M-28 1Q-21 -8 -14 1M14 1Q21 -8 28 1"/>
    :gulping | :shouting => <path fill="none" d="M-29 -6L-15 0L-29 5M29 -6L15 0L29 5"/>
    else => for x in [-21, 21] {
      if mood == :shocked { <circle cx={x} cy="-2" r="11" fill="white"/> }
      <ellipse cx={x - 2} cy="-1" rx="2.5" ry="4" fill="currentColor"/>
      if mood == :smug { <path d="M{x - 9} -5h16"/> }
    }
  }
}
