// What a retort or a quiet word will bring, worked out before it's said.
import ./game { Game, Move, quiet_word_goodwill }
import ./kitchen { Person, Slight }
import ./laws
import ./memory { Reaction }
import ./outburst { Outburst }

// The change in the listener's goodwill, whether that leaves them none, and what they'll remember.
pub data Price { goodwill: Int, ends_job: Bool, reaction: Reaction }

pub fn retort_price(game: Game, slight: Slight) -> Price {
  ends_job = game.goodwill(slight.culprit) <= slight.barb
  reaction = game.memory.reaction_to_retort(slight, ends_job)
  Price { goodwill: -slight.barb, ends_job, reaction }
}

pub fn quiet_word_price(game: Game, id: Int) -> Price {
  require game.ledger.remarks.get(id)?.fate == :held
  claim never panics except [prelude.Slice.sum]

  lump = game.ledger.lump_with(id) else panic("a topic for a quiet word isn't held")
  listener = game.ledger.remarks[id].slight.culprit
  subject = game.ledger.remarks[id].slight.gripe.subject
  (goodwill, reaction) = if game.ledger.is_overfull(subject) {
    accusations = game.ledger.lumps(subject)
    outburst = Outburst { day: game.day, subject, listener, accusations }
    (outburst.goodwill(), game.memory.reaction_to_outburst(outburst))
  } else {
    (quiet_word_goodwill(lump.hardness(game.day)), Reaction.unmoved)
  }

  Price { goodwill, ends_job: i128(game.goodwill(listener)) + goodwill <= 0, reaction }
}

// Only a sum too large for an Int can stop these calls from returning.
pub proof fn quiet_word_brings_its_price(game: Game, id: Int) {
  require game.phase == :evening and game.ledger.remarks.get(id)?.fate == :held

  spec listener = game.ledger.remarks[id].slight.culprit
  claim if quiet_word_price(game, id) returns price and heard_out(game, id) returns heard {
    heard.phase is :confided(..) | :reckoning(..) and every person: Person {
      heard.goodwill(person)
        == game.goodwill(person) + (if person == listener { price.goodwill } else { 0 })
    }
  }

  claim if quiet_word_price(game, id) returns price and heard_out(game, id) returns heard {
    laws.describes(price.reaction, game, heard, listener)
  }

  // Nobody loses the job unwarned, or is warned for nothing.
  claim if quiet_word_price(game, id) returns price
      and played(heard_out(game, id), :carry_on) returns next {
    (next.phase is :dismissed(_)) == price.ends_job
  }
}

pub proof fn retort_brings_its_price(game: Game, slight: Slight) {
  require game.phase == :choosing(slight)

  spec price = retort_price(game, slight)
  claim if played(game, :speak) returns said {
    said.goodwill(slight.culprit) == game.goodwill(slight.culprit) + price.goodwill
      and laws.describes(price.reaction, game, said, slight.culprit)
  }

  claim if played(played(game, :speak), :carry_on) returns next {
    (next.phase is :dismissed(_)) == price.ends_job
  }
}

// For the claims above, this has the word, and goes through any outburst to its answer.
fn heard_out(game: Game, id: Int) -> Game {
  begun = played(game, :confide(id))
  if begun.phase is :brink(..) { played(played(begun, :carry_on), :carry_on) } else { begun }
}

fn played(game: Game, move: Move) -> Game {
  var next = game
  _ = next.play(move)
  next
}
