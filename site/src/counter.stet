// The marble counter, with an éclair for each subject and a label that says what's in it.
import ./drawing/eclair { Eclair }
import ./rules/game { Game }
import ./rules/kitchen { Subject }
import ./rules/ledger { capacity }
import ./speech/tirade { charge }

pub view Counter(game: Game) {
  <section class="counter" aria-label="Your éclairs">
    for subject in Subject.all { <Place game={game} subject={subject}/> }
  </section>
}

// One subject's éclair, as it looks at this moment of the game.
pub view Pastry(game: Game, subject: Subject) {
  piped: Int? = if game.phase is :swallowed(_) { game.ledger.remarks.size - 1 } else { none }
  has_burst = game.outburst()?.subject == subject

  <Eclair lumps={game.ledger.lumps(subject)} today={game.day} piped={piped} has_burst={has_burst}/>
}

view Place(game: Game, subject: Subject) {
  lumps = game.ledger.lumps(subject)

  <article class="place {subject.name}">
    <Pastry game={game} subject={subject}/>
    <header>
      <h2>{subject.label}</h2>
      if game.ledger.is_overfull(subject) { <span class="overfull">"Overfull"</span> }
      <span class="amount">"{game.ledger.filling(subject)} of {capacity}"</span>
    </header>
    for lump in lumps {
      <p class="complaint {lump.hardness(game.day).name}">
        <q>{charge(lump, game.day)}</q>
        <span class="weight">"{lump.units()}"</span>
      </p>
    }
    if lumps.is_empty() {
      <p class="complaint nothing">
        if game.outburst()?.subject == subject { "It’s all out." } else { "Nothing to say." }
      </p>
    }
  </article>
}
