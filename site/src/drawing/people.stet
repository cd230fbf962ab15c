// The cast, from the counter up. They all face left, and the apprentice is mirrored to face them.
import ../rules/kitchen { Person }
import ./face { Face, Mood }

const whites = "#fffdf8"
const shoulders = "M-92 180C-94 110 -74 84 -22 74H22C74 84 94 110 92 180Z"
const sleeves = "M-60 132L-63 180M60 132L63 180"

pub view Figure(label: Str, children: view(), ...svg) {
  <svg class="inked figure" viewBox="-120 -175 240 350" role="img" aria-label={label} ...>
    children()
  </svg>
}

pub view Portrait(person: Person, mood: Mood) {
  <svg class="inked portrait {person.name}" viewBox="-78 -88 156 156" aria-hidden="true">
    <Coworker person={person} mood={mood}/>
  </svg>
}

pub view Coworker(person: Person, mood: Mood) {
  match person {
    :odile => <Odile mood={mood}/>
    :bastien => <Bastien mood={mood}/>
    :mimi => <Mimi mood={mood}/>
    :pim => <Pim mood={mood}/>
  }
}

view Head(skin: Literal, width: Int, height: Int) {
  <g fill={skin}>
    <path d="M-17 50V80Q0 94 17 80V50Z"/>
    <circle cx={-width} cy="6" r="10"/>
    <circle cx={width} cy="6" r="10"/>
    <ellipse cy="2" rx={width} ry={height}/>
  </g>
}

view Jacket() {
  <path fill={whites} d={shoulders}/>
  <path fill="none" d="{sleeves}M30 80Q40 120 36 180"/>
  for y in [128, 156] {
    <circle cx="-20" cy={y} r="2" fill="currentColor"/>
    <circle cx="20" cy={y} r="2" fill="currentColor"/>
  }
}

view Neckerchief(color: Literal) {
  <path fill={color} d="M0 90L-20 116L-3 113L0 92L8 116L22 109Z"/>
  <path fill={color} d="M-24 70Q0 86 24 70L28 80Q0 104 -28 80Z"/>
}

view Odile(mood: Mood) {
  <Jacket/>
  <path fill="#d5d3da" d="M-50 -46C-72 -20 -72 30 -58 48H58C72 30 72 -20 50 -46Z"/>
  <Head skin="#f3cdb0" width={48} height={62}/>
  <Neckerchief color="#9670d6"/>
  <path
    fill={whites}
    d="M-48 -58L-60 -146C-62 -168 -36 -170 -30 -160C-22 -174 -4 -172 0 -163C4 -172 22 -174 30 -160C36 -170 62 -168 60 -146L48 -58Z"
  />
  <path stroke="#d8cfc0" d="M-29 -150L-23 -70M0 -152V-70M29 -150L23 -70"/>
  <path fill={whites} d="M-51 -62Q0 -70 51 -62V-38Q0 -46 -51 -38Z"/>
  <Face mood={mood}/>
  <path
    fill="#ffffff40"
    stroke="#65409f"
    d="M-39 -7H-6C-5 19 -40 19 -39 -7ZM6 -7H39C40 19 5 19 6 -7ZM-6 -3H6"
  />
}

view Bastien(mood: Mood) {
  <Jacket/>
  <Head skin="#e4ab7f" width={47} height={64}/>
  <Neckerchief color="#4a9bd8"/>
  <path fill={whites} d="M-18 -70L-14 -98C-40 -124 0 -146 22 -128C50 -146 92 -110 60 -84L52 -48Z"/>
  <path
    fill="#33262b"
    d="M47 2C58 -40 44 -74 4 -76C-20 -92 -58 -94 -70 -68C-60 -70 -58 -62 -58 -54C-54 -40 -50 -24 -47 2L-39 -32C-14 -46 14 -34 36 -40Z"
  />
  <path fill="none" stroke="#75656c" d="M-46 -70Q-18 -74 8 -58"/>
  <Face mood={mood}/>
  <path
    fill="#33262b"
    stroke-width="2"
    d="M0 22C-14 17 -24 31 -35 17C-33 34 -10 31 0 25C10 31 33 34 35 17C24 31 14 17 0 22Z"
  />
  <path d="M0 57V62"/>
}

view Mimi(mood: Mood) {
  <path fill="#f7836f" d={shoulders}/>
  <path fill="#fff1dc" d="M-26 76L-16 180H16L26 76Z"/>
  <path d={sleeves}/>
  <g fill="#b9481f">
    <circle cy="-96" r="36"/>
    <path d="M-52 36C-82 30 -80 0 -70 -10C-84 -36 -64 -60 -50 -60C-40 -92 40 -92 50 -60C64 -60 84 -36 70 -10C80 0 82 30 52 36Z"/>
  </g>
  <path stroke="#e9b62f" stroke-width="6" d="M22 -108L62 -130"/>
  <Head skin="#fbd9c3" width={52} height={57}/>
  <path fill="#b9481f" d="M-54 -8C-62 -76 62 -76 54 -8C46 -30 26 -34 14 -46C0 -32 -42 -40 -54 -8Z"/>
  <Face mood={mood}/>
  for x in [-55, 55] { <circle cx={x} cy="26" r="8" fill="#58b7a6"/> }
  for at in -3..=3 {
    <circle cx={at * 9} cy={104 - at * at * 2} r="5" fill="white" stroke-width="2"/>
  }
}

view Pim(mood: Mood) {
  <path fill="#7f9c95" d="M-114 180C-116 100 -90 72 -22 66H22C90 72 116 100 114 180Z"/>
  <path d="M-78 128L-81 180M78 128L81 180"/>
  <path fill="#f5cd47" d="M-58 180L-46 70L-34 68L-33 112H33L34 68L46 70L58 180Z"/>
  <path fill="none" d="M-22 136H22V152Q0 172 -22 152Z"/>
  <Head skin="#b17a52" width={59} height={61}/>
  <path fill="#e9b62f" d="M-50 -50C-50 -106 50 -106 50 -50Z"/>
  <path fill="#f5cd47" d="M-55 -56Q0 -70 55 -56L57 -32Q0 -48 -57 -32Z"/>
  <Face mood={mood}/>
  for (x, y, radius) in [(84, -50, 12), (98, -84, 7), (-88, 40, 8)] key x {
    <circle cx={x} cy={y} r={radius} fill="#ffffff90" stroke="#6aa7c4" stroke-width="2"/>
  }
}

// The apprentice's cheeks swell with all the units that are being held in.
pub view Apprentice(mood: Mood, units: Int) {
  skin: Literal = "#d99c6e"

  <g transform="scale(-1 1)">
    <path fill={whites} d={shoulders}/>
    <path d={sleeves}/>
    <path fill="#2f6a62" d="M-50 180L-40 78L-30 76V116H30V76L40 78L50 180Z"/>
    <Head skin={skin} width={51} height={58}/>
    if units > 0 {
      bulge = 58 + min(units, 30)
      <path fill={skin} d="M-47 2C{-bulge} 8 {-bulge} 54 -24 53M47 2C{bulge} 8 {bulge} 54 24 53"/>
    }
    <path
      fill="#4a2c20"
      d="M-52 -2C-70 -34 -52 -58 -40 -58H40C52 -58 70 -34 52 -2L42 -32L26 -38L18 -30L4 -40L-10 -31L-20 -39L-42 -31Z"
    />
    <path fill={whites} d="M-52 -46L-44 -88Q0 -104 44 -88L52 -46Q0 -60 -52 -46Z"/>
    <path fill="none" stroke="#2f6a62" d="M-46 -60Q0 -74 46 -60"/>
    <Face mood={mood}/>
  </g>
}
