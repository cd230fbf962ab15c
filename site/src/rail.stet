// What a player plans by: the tickets for today's scenes, and each coworker's goodwill.
import ./drawing/face { Mood }
import ./drawing/people { Portrait }
import ./rules/game { Game, starting_goodwill }
import ./rules/kitchen { Day, Person }
import ./rules/marks { is_marked }
import ./rules/memory { Memory }

// The sharpest retort costs this much, so it could be the last.
const low_goodwill = 3

pub view Rail(game: Game) {
  <div class="rail">
    if game.phase == :evening and game.day.next() is some(tomorrow) {
      <Tickets title="Tomorrow" game={game} day={tomorrow} position={none}/>
    } else {
      position: Int? = if game.phase == :morning { none } else { game.position }
      <Tickets title="Today" game={game} day={game.day} position={position}/>
    }
    <ul aria-label="Goodwill">
      for person in Person.all {
        <Standing person={person} goodwill={game.goodwill(person)} memory={game.memory}/>
      }
    </ul>
  </div>
}

// `position` is none for a day that hasn't begun.
view Tickets(title: Str, game: Game, day: Day, position: Int?) {
  <ol aria-label={title}>
    for at, scene in game.week.scenes(day) key at {
      <li
        class="ticket {scene.subject().name}"
        class.done={at < (position else 0)}
        aria-current={if at == position { "step" } else { "false" }}
      >
        <b>{scene.subject().label}</b>
        <span>
          " {scene.speaker().label}"
          if scene is :kindness(_) { <i role="img" aria-label="being kind">" ♥"</i> }
        </span>
        if is_marked(game, day, at) { <small class="mark">"Promised"</small> }
      </li>
    }
  </ol>
}

view Standing(person: Person, goodwill: Int, memory: Memory) {
  <li class="standing {person.name}" class.low={goodwill <= low_goodwill}>
    <Portrait person={person} mood={if memory.is_hurt(person) { :cross } else { mood(goodwill) }}/>
    <span>
      "{person.label} "
      <b key={goodwill}>
        <i aria-hidden="true">"♥ "</i><span class="goodwill">"{max(goodwill, 0)}"</span>
      </b>
    </span>
    if memory.is_hurt(person) { <small class="stance hurt">"Hurt"</small> }
    if memory.promise(person) is some(subject) {
      <small class="stance promise">"Promise: {subject.label}"</small>
    }
  </li>
}

fn mood(goodwill: Int) -> Mood {
  if goodwill <= low_goodwill {
    :cross
  } else if goodwill <= starting_goodwill {
    :calm
  } else {
    :warm
  }
}
