// Closing time, when there's room for one small honest conversation.
import ../drawing/people { Portrait }
import ../rules/game { Game, quiet_word_goodwill }
import ../rules/kitchen { Person, Slight }
import ../rules/lump { Hardness, Remark }
import ../rules/price { quiet_word_price }
import ../speech/prose { capitalized, signed, units }
import ./parts { CarryOn, Change, Line, MoveButton, OwnLine }

pub view Evening(game: Game) {
  held = game.ledger.held()

  <header>
    <h2>"Closing time"</h2>
    <p class="setting">
      if held.is_empty() {
        "There’s nothing on your chest but flour."
      } else {
        "There’s time for one quiet word, with one person, about one thing."
      }
    </p>
  </header>
  <div class="topics">
    for person in Person.all if held.any(remark => remark.slight.culprit == person) {
      <div class="confidant" role="group" aria-label="A word with {person.label}">
        <Portrait person={person} mood={:calm}/>
        <span class="caption {person.name}">{person.label}</span>
        <div>
          for remark in held if remark.slight.culprit == person {
            <Topic game={game} remark={remark}/>
          }
        </div>
      </div>
    }
  </div>
  <footer><MoveButton move={:carry_on} class="carry-on">"Just go home"</MoveButton></footer>
}

view Topic(game: Game, remark: Remark) {
  slight = remark.slight
  subject = slight.gripe.subject
  bursts = game.ledger.is_overfull(subject)
  price = quiet_word_price(game, remark.id)

  <MoveButton
    move={:confide(remark.id)}
    class="choice topic {subject.name}"
    class.fatal={price.ends_job}
  >
    <b>{capitalized(slight.words.matter)}</b>
    <small class.risk={bursts}>
      if bursts {
        "{subject.label} will burst, "
      } else {
        "Lets {units(slight.units)} out of {subject.label}, "
      }
      <span class="price">"{signed(price.goodwill)} ♥"</span>
    </small>
    if price.ends_job { <small class="risk last-straw">"You’ll be let go"</small> }
  </MoveButton>
}

pub view Confided(slight: Slight, hardness: Hardness) {
  <OwnLine text={broach(slight.words.deed, hardness)}/>
  <Line speaker={slight.culprit} text={slight.words.apology}/>
  <p class="setting">
    "You let {units(slight.units)} out of the {slight.gripe.subject.label} éclair. {aftertaste(hardness)}"
  </p>
  <footer>
    <Change person={slight.culprit} goodwill={quiet_word_goodwill(hardness)}/>
    <CarryOn label="Go home"/>
  </footer>
}

table broach(deed: Str, hardness: Hardness) -> Text {
  _ | :particular => "Can I say something? You {deed}, and it stung."
  _ | :habitual   => "I’ve been going over and over this. You {deed}."
  _ | :sweeping   => "You {deed}, which is absolutely typical."
}

table aftertaste(hardness: Hardness) -> Str {
  :particular => "It was still soft, and came out easily."
  :habitual   => "It had begun to set, and took some scraping."
  :sweeping   => "It had gone hard, and it scratched on the way out."
}
