// The kitchen: the apprentice on the left, whoever is talking on the right, and the card between.
import ./counter { Pastry }
import ./drawing/face { Mood }
import ./drawing/people { Apprentice, Coworker, Figure }
import ./drawing/room { Pans, Skylight }
import ./drawing/splatter { Splatter }
import ./rules/game { Game, Phase }
import ./rules/kitchen { Person, Subject }

pub view Stage(game: Game, children: view()) {
  own = own_mood(game.phase)

  <div class="stage">
    <div class="wing">
      <Skylight hour={game.position}/>
      <Figure label="You, looking {own.name}" class="you {own.name}">
        <Apprentice mood={own} units={game.ledger.total_filling()}/>
      </Figure>
    </div>
    // On a small screen the counter is out of sight, so the éclair that matters is shown here too.
    if subject_at_hand(game.phase) is some(subject) {
      <div class="close-up {subject.name}" key={subject}>
        <Pastry game={game} subject={subject}/>
      </div>
    }
    <div class="middle">children()</div>
    <div class="wing">
      <Pans/>
      if visitor(game.phase) is some((person, mood)) {
        <Figure key={person} label="{person.label}, looking {mood.name}" class="visitor">
          <Coworker person={person} mood={mood}/>
          if game.outburst() is some(outburst) { <Splatter outburst={outburst}/> }
        </Figure>
        <p class="nameplate {person.name}"><b>{person.label}</b>", {person.job}"</p>
      }
    </div>
  </div>
}

fn subject_at_hand(phase: Phase) -> Subject? {
  match phase {
    :choosing(slight) | :spoke(slight, _) | :swallowed(slight) | :confided(slight, _) =>
      slight.gripe.subject
    :stopped(slight) => slight.gripe.subject
    :kindness(kindness) => kindness.subject
    :brink(_, subject) => subject
    :tirade(outburst) | :reckoning(outburst, _) => outburst.subject
    :morning | :evening | :apologized(_) | :dismissed(_) | :survived => none
  }
}

table own_mood(phase: Phase) -> Mood {
  :morning or :evening                              => :calm
  :choosing(_)                                      => :cross
  :spoke(..)                                        => :smug
  :swallowed(_) or :brink(..)                       => :gulping
  :tirade(_)                                        => :shouting
  :reckoning(..) or :apologized(_) or :dismissed(_) => :sheepish
  :stopped(_)                                       => :shocked
  :kindness(_) or :confided(..) or :survived        => :warm
}

fn visitor(phase: Phase) -> (Person, Mood)? {
  match phase {
    :morning => (:odile, :calm)
    :choosing(slight) | :swallowed(slight) => (slight.culprit, :smug)
    :spoke(slight, _) => (slight.culprit, :cross)
    :kindness(kindness) => (kindness.friend, :warm)
    :brink(listener, _) => (listener, :calm)
    :tirade(outburst) => (outburst.listener, :shocked)
    :reckoning(outburst, _) =>
      (outburst.listener, if outburst.goodwill() < 0 { :cross } else { :sheepish })
    :evening => none
    :stopped(slight) | :confided(slight, _) => (slight.culprit, :sheepish)
    :apologized(apology) => (apology.person, :warm)
    :dismissed(person) => (person, :cross)
    :survived => (:odile, :warm)
  }
}
