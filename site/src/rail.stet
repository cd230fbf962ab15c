// What a player plans by: the tickets for today's scenes, and each coworker's goodwill.
import ./drawing/face { Mood }
import ./drawing/people { Portrait }
import ./rules/game { Game, starting_goodwill }
import ./rules/kitchen { Person }

// The sharpest retort costs this much, so it could be the last.
const low_goodwill = 3

pub view Rail(game: Game) {
  <div class="rail">
    <ol aria-label="Who will raise what today">
      for at, scene in game.scenes() key (game.day, at) {
        is_now = at == game.position and game.phase != :morning
        <li
          class="ticket {scene.subject().name}"
          class.done={at < game.position}
          aria-current={if is_now { "step" } else { "false" }}
        >
          <b>{scene.subject().label}</b>
          <span>
            " {scene.speaker().label}"
            if scene is :kindness(_) { <i role="img" aria-label="being kind">" ♥"</i> }
          </span>
        </li>
      }
    </ol>
    <ul aria-label="Goodwill">
      for person in Person.all {
        <Standing person={person} goodwill={game.goodwill(person)}/>
      }
    </ul>
  </div>
}

view Standing(person: Person, goodwill: Int) {
  <li class="standing" class.low={goodwill <= low_goodwill}>
    <Portrait person={person} mood={mood(goodwill)}/>
    <span>
      "{person.label} "
      <b key={goodwill}>
        <i aria-hidden="true">"♥ "</i><span class="goodwill">"{max(goodwill, 0)}"</span>
      </b>
    </span>
  </li>
}

fn mood(goodwill: Int) -> Mood {
  if goodwill <= low_goodwill {
    :cross
  } else if goodwill <= starting_goodwill {
    :calm
  } else {
    :warm
  }
}
