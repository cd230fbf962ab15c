// Deals the scenes into weeks. A day has four slights, and one kindness.
import random
import unicode
import ../rules/week { Scene, Week }
import ./kindnesses { kindnesses }
import ./script { slights }

const slights_a_day = 4
pub const last_week = 1_000_001

// Reads a week's number as a player types it.
pub fn parse_week(typed: Str) -> Int? {
  number = try unicode.trim(typed).parse_digits(10)
  if 1 <= number <= last_week { number } else { none }
}

// The same number always gives the same week, so a saved game only needs its number and its moves.
pub fn deal(number: Int) -> Week {
  if number == 1 { first_week() } else { shuffled_week(number) }
}

// This one is arranged by hand. A newcomer who swallows everything overfills an éclair on Monday,
// just as Pim comes over to be kind.
fn first_week() -> Week {
  Week {
    days: [
      day(["lemon tart", "name badge", "butter order", "royal “we”"], "offcut", 4),
      day(["good whisk", "four o’clock start", "egg lecture", "dry towel"], "stool", 2),
      day(["new menu", "split custard", "wet pans", "stopwatch"], "daisy", 3),
      day(["work experience", "dentist", "magazine", "nickname"], "nail varnish", 4),
      day(["coffee cups", "wedding tower", "soufflé", "last apprentice"], "comment card", 4),
      day(["birthday dinner", "palette knife", "gold star", "lost ticket"], "cup of tea", 4),
      day(["tweezers", "real job", "family recipe", "mop bucket"], "holds out a spoon", 4),
    ],
  }
}

// Finds slights by their names, and a kindness by a word from its setting.
fn day(matters: [Str], cue: Str, kindness_at: Size) -> List<Scene> {
  var scenes = matters.map(matter => {
    found = slights.first_where(slight => slight.words.matter == "the {matter}")
    Scene.slight(found else panic("a slight is missing from the script"))
  })

  found = kindnesses.first_where(kindness => kindness.setting.contains(cue))
  scenes.insert(kindness_at, :kindness(found else panic("a kindness is missing from the script")))
  scenes
}

fn shuffled_week(seed: Int) -> Week {
  var rng = random.new(seed), days = List<List<Scene>>()
  chosen = rng.sample(slights, 7 * slights_a_day)
  for at, kindness in rng.sample(kindnesses, 7) {
    var scenes =
      chosen[at * slights_a_day..(at + 1) * slights_a_day].map(slight => Scene.slight(slight))

    // A kindness comes late enough in the day that there may be something for it to set off.
    scenes.insert(2 + rng.below(slights_a_day - 1), :kindness(kindness))
    days.push(scenes)
  }

  Week { days }
}
