// What a move should do, as README.md and the rules sheet tell it. Game.play's claims hold it to
// these. They never run, and the game mustn't be written in terms of them, or one slip would change
// both.
import ./game { Game, Move }
import ./lump { Fate, Remark }

// A retort can always go either way, and any held remark can be raised on any evening. Until the
// week is over, there's always a move to make.
pub spec fn is_allowed(game: Game, move: Move) -> Bool {
  match move {
    :speak | :swallow => game.phase is :choosing(_)
    :confide(id) => game.phase == :evening and game.ledger.remarks.get(id)?.fate == :held
    :carry_on => game.phase is not :choosing(_) | :dismissed(_) | :survived
  }
}

// Where a remark should be after the move. A held one leaves only by a quiet word about that very
// remark, or in its own éclair's outburst.
pub spec fn fate_due(game: Game, move: Move, remark: Remark) -> Fate {
  if remark.fate != :held { return remark.fate }

  subject = remark.slight.gripe.subject
  match (game.phase, move) {
    (:evening, :confide(id)) if id == remark.id and not game.ledger.is_overfull(subject) =>
      :confided
    (:brink(_, touched), :carry_on) if touched == subject => :burst(game.ledger.outbursts.size)
    else => :held
  }
}
