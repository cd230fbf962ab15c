// Says when a card is tall enough that the kitchen has to make room for the éclairs' labels.
// site/in_sight.css has the styles that do it.
import ./rules/game { Game }

// An evening with more quiet words and apologies than this needs a wider card.
const most_conversations_in_narrow_card = 6

pub fn kitchen_classes(game: Game, has_notice: Bool) -> Literal {
  conversations = game.conversations()
  if conversations > most_conversations_in_narrow_card { return "evening busy" }
  if conversations > 0 { return "evening" }
  if has_notice and game.phase is :tirade(_) { "wide-speech" } else { "" }
}
