// The game that's being played. Only the week's number and the moves are saved, and the game is
// replayed from them, so no saved text can put it in a state that the rules couldn't reach.
import json { Json }
import storage
import ./rules/game { Move }
import ./rules/replay { replay }
import ./script/deal { deal }

// This goes up whenever a saved move would come to mean something else.
const current_rules = 2

// Saves from before the kitchen remembered don't say which rules they were played by.
data Save { rules: Int = 1, week: Int = 1, moves: List<Move> = [] }
Save is Json

live save = storage.slot("everything-you-didnt-say", Save {}, shows_notice: false)
live is_outdated = @save.value.rules != current_rules and not @save.value.moves.is_empty()
live replayed = replay(deal(@week), if @is_outdated { [] } else { @save.value.moves })

pub live week = @save.value.week
pub live progress = (@week, @replayed.moves_made)
pub live current = @replayed.game
pub live trouble = find_trouble()

// What's wrong with the save, which the player has to be told.
pub type Trouble =
  // This tab has a move or a new week that it couldn't save.
  | unsaved
  | outdated
  | refused_move
  | unreadable
  // It became unreadable after this tab had read it, so the tab still has the week.
  | unreadable_since_opened

// The player is told of the first of these that's true.
fn find_trouble() -> Trouble? {
  if @save.has_failed { return :unsaved }
  if @is_outdated { return :outdated }
  if @replayed.moves_made < @save.value.moves.size { return :refused_move }
  if not @save.is_unreadable { return none }
  if @save.value == Save {} { :unreadable } else { :unreadable_since_opened }
}

// If the save has changed behind this tab's back, the player was answering a page that has gone.
// Then `next` isn't saved, and this tab just catches up.
fn replace_shown(next: Save) {
  (shown, was_unreadable) = (copy @save.value, @save.is_unreadable)
  @save.read_again()

  // Text that can't be read leaves the value as it was. So `swap` wouldn't see that the save has
  // just been damaged, or mended with the same week.
  if @save.is_unreadable != was_unreadable { return }
  if @save.is_unreadable and next == shown { write_again(shown) } else { swap(shown, next) }
}

// Saves `next`, unless another tab has saved something in place of `expected`.
fn swap(expected: Save, next: Save) {
  @save.change(it => if it == expected { it = next })
}

// A slot only writes a value that has changed, even over text that it can't read. So to save the
// very week that's standing in for that text, it has to go by way of another value.
fn write_again(shown: Save) {
  detour = Save { ..shown, moves: [:carry_on] }
  swap(shown, detour)
  swap(detour, shown)
}

pub fn play(move: Move) {
  var trial = copy @current
  if trial.play(move) {
    moves = @save.value.moves[..@replayed.moves_made] + [move]
    replace_shown(Save { rules: current_rules, week: @week, moves })
  }
}

pub fn start_week(number: Int) { replace_shown(Save { rules: current_rules, week: number }) }
