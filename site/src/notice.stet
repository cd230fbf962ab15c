// Tells the player that their save is damaged, out of date or behind their moves, until they save a
// sound one.
import ./state { Damage }

pub view Notice() {
  // In a small window, a new card can scroll what's above it out of sight.
  task stay_in_sight {
    run while state.is_unsaved
    restart on state.progress

    Window.scroll_into_view("unsaved")
  }

  <div id="notice" role="alert">
    if state.damage is some(damage) { <p class="notice">{explain(damage)}</p> }
  </div>

  // This isn't part of the card's description, or a screen reader would repeat it at every move.
  <div id="unsaved" role="alert">
    if state.is_unsaved {
      <p class="notice">
        "Your moves aren’t being saved, and a reload would lose them. Storage may be full, or another tab may have saved first."
      </p>
    }
  </div>
}

table explain(damage: Damage) -> Str {
  :unreadable    => "Your save is damaged and couldn’t be read, so this is the first week."
  :remembered    => "Your save is damaged and couldn’t be read. Your next move will save this week again."
  :refused_move  => "Your save is damaged: it has a move that the rules don’t allow. You’re just before that move, and the rest of the week was lost."
  :changed_rules => "The rules have changed since your save: the kitchen now remembers. So this week starts again from Monday morning."
}
