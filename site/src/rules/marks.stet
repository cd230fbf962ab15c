// Which tickets the kitchen's promises would stop, as things stand. Outbursts aren't foreseen.
import ./game { Game }
import ./kitchen { Day }
import ./memory { Memory }
import ./week { Scene }

// Whether a ticket is the first to come that its speaker's promise would stop. `day` is today, or
// in the evening, tomorrow.
pub fn is_marked(game: Game, day: Day, at: Size) -> Bool {
  from = if day == game.day { first_to_come(game) } else { 0 }
  is_first_stopped(game.memory, game.week.scenes(day), from, at)
}

fn first_to_come(game: Game) -> Int {
  match game.phase {
    // A slight that sets off an outburst is only stopped, or not, afterward.
    :morning | :brink(..) | :tirade(_) | :reckoning(..) => game.position
    :dismissed(_) => game.scenes().size
    else => game.position + 1
  }
}

fn is_first_stopped(memory: Memory, scenes: [Scene], from: Int, at: Size) -> Bool {
  require 0 <= from and at < scenes.size

  at >= from
    and is_stopped(memory, scenes[at])
    and not scenes[from..at].any(
      earlier => earlier.speaker() == scenes[at].speaker() and is_stopped(memory, earlier)
    )
}

fn is_stopped(memory: Memory, scene: Scene) -> Bool {
  scene is :slight(slight) and memory.would_stop(slight)
}
