// The game that's being played. Only the week's number and the moves are saved, and the game is
// replayed from them, so no saved text can put it in a state that the rules couldn't reach.
import json { Json }
import storage
import ./rules/game { Move }
import ./rules/replay { replay }
import ./script/deal { deal }

// This goes up whenever a saved move would come to mean something else.
const current_rules = 2

// Saves from before the kitchen remembered don't say which rules they were played by.
data Save { rules: Int = 1, week: Int = 1, moves: List<Move> = [] }
Save is Json

live save = storage.slot("everything-you-didnt-say", Save {}, shows_notice: false)
live is_outdated = @save.value.rules != current_rules and not @save.value.moves.is_empty()
live replayed = replay(deal(@week), if @is_outdated { [] } else { @save.value.moves })

pub live week = @save.value.week
pub live progress = (@week, @replayed.moves_made)
pub live current = @replayed.game
pub live damage = find_damage()
pub live is_unsaved = @save.has_failed

pub type Damage =
  | unreadable
  // It became unreadable after this tab had read it, so the tab still has the week.
  | remembered
  | refused_move
  | changed_rules

fn find_damage() -> Damage? {
  if @is_outdated { return :changed_rules }
  if @replayed.moves_made < @save.value.moves.size { return :refused_move }

  // If a save has failed since, the player has moved on, and is told that instead.
  if not @save.is_unreadable or @is_unsaved { return none }
  if @save.value == Save {} { :unreadable } else { :remembered }
}

// If another tab has moved on meanwhile, the player was answering a card that has gone. Then
// nothing is saved, and this tab catches up.
fn replace_shown(next: Save) {
  (shown, was_unreadable) = (copy @save.value, @save.is_unreadable)
  @save.read_again()
  if @save.is_unreadable != was_unreadable { return }
  @save.change(it => if it == shown { it = next })

  // A slot only writes a value that has changed, even over text that it can't read. So to start the
  // very week that's standing in for that text, it has to go by way of another value.
  if @save.is_unreadable and next == shown {
    detour = Save { ..next, moves: [:carry_on] }
    @save.change(it => if it == shown { it = detour })
    @save.change(it => if it == detour { it = next })
  }
}

pub fn play(move: Move) {
  var trial = copy @current
  if trial.play(move) {
    moves = @save.value.moves[..@replayed.moves_made] + [move]
    replace_shown(Save { rules: current_rules, week: @week, moves })
  }
}

pub fn start_week(number: Int) { replace_shown(Save { rules: current_rules, week: number }) }
