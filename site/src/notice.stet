// Tells the player that their save is damaged or out of date, until they save a sound one.
import ./state { Damage }

pub view Notice() {
  <div id="notice" role="alert">
    if state.damage is some(damage) { <p class="notice">{explain(damage)}</p> }
  </div>
}

table explain(damage: Damage) -> Str {
  :unreadable    => "Your save is damaged and couldn’t be read, so this is the first week."
  :remembered    => "Your save is damaged and couldn’t be read. Your next move will save this week again."
  :refused_move  => "Your save is damaged: it has a move that the rules don’t allow. You’re just before that move, and the rest of the week was lost."
  :changed_rules => "The rules have changed since your save: the kitchen now remembers. So this week starts again from Monday morning."
}
