// What a quiet word will bring, worked out before it's had.
import ./game { Game, quiet_word_goodwill }
import ./outburst { Outburst }

// The change in the listener's goodwill, and whether that leaves them none.
pub data Price { goodwill: Int, ends_job: Bool }

pub fn quiet_word_price(game: Game, id: Int) -> Price {
  lump = game.ledger.lump_with(id) else panic("a topic for a quiet word isn't held")
  listener = game.ledger.remarks[id].slight.culprit
  subject = game.ledger.remarks[id].slight.gripe.subject
  goodwill = if game.ledger.is_overfull(subject) {
    accusations = game.ledger.lumps(subject)
    Outburst { day: game.day, subject, listener, accusations }.goodwill()
  } else {
    quiet_word_goodwill(lump.hardness(game.day))
  }

  Price { goodwill, ends_job: game.goodwill(listener) + goodwill <= 0 }
}
