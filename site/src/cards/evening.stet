// Closing time, when there's room for one small honest conversation.
import ../drawing/people { Portrait }
import ../rules/game { Game, apology_goodwill, quiet_word_goodwill }
import ../rules/kitchen { Person, Slight }
import ../rules/lump { Hardness, Remark }
import ../rules/memory { Apology }
import ../rules/price { quiet_word_price }
import ../speech/amends
import ../speech/prose { capitalized, signed, units }
import ./parts { CarryOn, Change, Consequences, Line, MoveButton, OwnLine }

pub view Evening(game: Game) {
  held = game.ledger.held()
  hurt = game.memory.hurt_people()

  <header>
    <h2>"Closing time"</h2>
    <p class="setting">{prospect(held.size, hurt.size)}</p>
  </header>
  <div class="topics">
    for person in Person.all if held.any(remark => remark.slight.culprit == person) {
      <div class="confidant" role="group" aria-label="A word with {person.label}">
        <Portrait person={person} mood={:calm}/>
        <span class="caption {person.name}">{person.label}</span>
        <div>
          for remark in held if remark.slight.culprit == person {
            <Topic game={game} remark={remark}/>
          }
        </div>
      </div>
    }
  </div>

  // The apologies are down here so that they can't scroll out of sight among the topics.
  <footer>
    for person in hurt { <Apologize person={person}/> }
    <MoveButton move={:carry_on} class="carry-on">"Just go home"</MoveButton>
  </footer>
}

table prospect(topics: Size, hurt_people: Size) -> Str {
  0 | 0 => "There’s nothing on your chest but flour."
  0 | _ => "There’s time for one apology."
  _ | 0 => "There’s time for one quiet word, with one person, about one thing."
  _ | _ => "There’s time for one quiet word, or one apology."
}

view Apologize(person: Person) {
  <MoveButton move={:apologize(person)} class="choice apology">
    <b>"Apologize to {person.label}"</b>
    <small>"Ends the hurt, " <span class="price">"{signed(apology_goodwill)} ♥"</span></small>
  </MoveButton>
}

view Topic(game: Game, remark: Remark) {
  slight = remark.slight
  subject = slight.gripe.subject
  bursts = game.ledger.is_overfull(subject)
  price = quiet_word_price(game, remark.id)

  <MoveButton
    move={:confide(remark.id)}
    class="choice topic {subject.name}"
    class.fatal={price.ends_job}
  >
    <b>{capitalized(slight.words.matter)}</b>
    <small class.risk={bursts and price.goodwill <= 0}>
      if bursts {
        "{subject.label} will burst, "
      } else {
        "Lets {units(slight.units)} out of {subject.label}, "
      }
      <span class="price">"{signed(price.goodwill)} ♥"</span>
    </small>
    <Consequences person={slight.culprit} price={price}/>
  </MoveButton>
}

pub view Confided(slight: Slight, hardness: Hardness) {
  <OwnLine text={broach(slight.words.deed, hardness)}/>
  <Line speaker={slight.culprit} text={slight.words.concession}/>
  <p class="setting">
    "You let {units(slight.units)} out of the {slight.gripe.subject.label} éclair. {aftertaste(hardness)}"
  </p>
  <footer>
    <Change person={slight.culprit} goodwill={quiet_word_goodwill(hardness)}/>
    <CarryOn label="Go home"/>
  </footer>
}

pub view Apologized(apology: Apology) {
  <OwnLine text={amends.plea(apology)}/>
  <Line speaker={apology.person} text={amends.pardon(apology.person)}/>
  <p class="remembered">"{apology.person.label} has forgiven you."</p>
  <footer>
    <Change person={apology.person} goodwill={apology_goodwill}/>
    <CarryOn label="Go home"/>
  </footer>
}

table broach(deed: Str, hardness: Hardness) -> Text {
  _ | :particular => "Can I say something? You {deed}, and it stung."
  _ | :habitual   => "I’ve been going over and over this. You {deed}."
  _ | :sweeping   => "You {deed}, which is absolutely typical."
}

table aftertaste(hardness: Hardness) -> Str {
  :particular => "It was still soft, and came out easily."
  :habitual   => "It had begun to set, and took some scraping."
  :sweeping   => "It had gone hard, and it scratched on the way out."
}
