// Tells the player that their save is damaged, out of date or behind their moves, until they save a
// sound one.
import ./state { Trouble }

pub view Notice() {
  // In a small window, a new card can scroll what's above it out of sight.
  task stay_in_sight {
    run while state.trouble == :unsaved
    restart on state.progress

    Window.scroll_into_view("unsaved")
  }

  // This one is also the card's description.
  <div id="notice" role="alert">
    if state.trouble is some(trouble) and trouble != :unsaved {
      <p class="notice">{explain(trouble)}</p>
    }
  </div>

  // This one isn't, or a screen reader would repeat it at every move.
  <div id="unsaved" role="alert">
    if state.trouble == :unsaved { <p class="notice">{explain(:unsaved)}</p> }
  </div>
}

table explain(trouble: Trouble) -> Str {
  :unsaved                 => "Your moves aren’t being saved, and a reload would lose them. Storage may be full, or another tab may have saved first."
  :outdated                => "The rules have changed since your save: the kitchen now remembers. So this week starts again from Monday morning."
  :refused_move            => "Your save is damaged: it has a move that the rules don’t allow. You’re just before that move, and the rest of the week was lost."
  :unreadable              => "Your save is damaged and couldn’t be read, so this is the first week."
  :unreadable_since_opened => "Your save is damaged and couldn’t be read. Your next move will save this week again."
}
