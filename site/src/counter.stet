// The marble counter, with an éclair for each subject and a label that says what's in it.
import ./drawing/eclair { Eclair }
import ./rules/game { Game }
import ./rules/kitchen { Subject }
import ./rules/ledger { capacity }
import ./speech/tirade { charge }

pub view Counter(game: Game) {
  <section class="counter" aria-label="Your éclairs">
    for subject in Subject.all { <Place game={game} subject={subject}/> }
  </section>
}

view Place(game: Game, subject: Subject) {
  lumps = game.ledger.lumps(subject)
  piped: Int? = if game.phase is :swallowed(_) { game.ledger.remarks.size - 1 } else { none }
  has_burst = game.outburst()?.subject == subject

  <article class="place {subject.name}">
    <Eclair lumps={lumps} today={game.day} piped={piped} has_burst={has_burst}/>
    <header>
      <h2>{subject.label}</h2>
      if game.ledger.is_overfull(subject) { <span class="overfull">"Overfull"</span> }
      <span class="amount">"{game.ledger.filling(subject)} of {capacity}"</span>
    </header>
    for lump in lumps {
      <p class="complaint {lump.hardness(game.day).name}">
        <q>{charge(lump, game.day)}</q>
        <span class="weight">"{lump.units()}"</span>
      </p>
    }
    if lumps.is_empty() {
      <p class="complaint nothing">
        if has_burst { "It’s all out." } else { "Nothing to say." }
      </p>
    }
  </article>
}
