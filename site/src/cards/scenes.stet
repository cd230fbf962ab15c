// The cards of an ordinary working day.
import ../rules/game { Game, kept_promise_goodwill, kindness_goodwill }
import ../rules/kitchen { Day, Slight }
import ../rules/ledger { Ledger, capacity }
import ../rules/memory { Reaction }
import ../rules/price { Price }
import ../rules/week { Kindness }
import ../speech/prose { capitalized, listed, signed, units }
import ../speech/tirade { charge }
import ./parts { CarryOn, Change, Consequences, Line, MoveButton, OwnLine, Remembered }

pub view Morning(game: Game) {
  <h2>{game.day.label}</h2>
  <p class="setting">{forecast(game.day)}</p>
  if Day.all.get(Int(game.day) - 1) is some(yesterday) {
    for lump in game.ledger.all_lumps() if lump.hardness(yesterday) != lump.hardness(game.day) {
      <p class="overnight">
        <span class="caption">"Hardened overnight"</span>
        <del>{charge(lump, yesterday)}</del>
        <strong>{charge(lump, game.day)}</strong>
      </p>
    }

    <footer><CarryOn label="Clock in"/></footer>
  } else {
    <Introduction/>
  }
}

view Introduction() {
  <p>"People here will say things, and you will think of the perfect reply."</p>
  <p>
    <strong>"Say it,"</strong>
    " and you lose their goodwill. "
    <strong>"Swallow it,"</strong>
    " and it’s piped into one of the éclairs below, where it will meet the others."
  </p>
  <p>
    "An éclair holds {units(capacity)}. Past that, it bursts at whoever next touches its subject, "
    "deserving or not. Get to Sunday night without using up anybody’s goodwill."
  </p>
  <p>
    <strong>"The kitchen remembers."</strong>
    " Speaking up can get a promise, which stops a later slight. Snap at somebody who’s trying, or "
    "burst unfairly, and they’re hurt until you apologize."
  </p>
  <footer><CarryOn label="Tie your apron"/></footer>
}

pub view Choosing(slight: Slight, ledger: Ledger, price: Price) {
  subject = slight.gripe.subject

  <p class="setting">{slight.words.setting}</p>
  <Line speaker={slight.culprit} text={slight.words.line}/>
  <p class="line own thought">
    <b class="caption">"On the tip of your tongue"</b>
    <q>{slight.words.retort}</q>
  </p>
  <div class="choices">
    <MoveButton move={:speak} class="choice say" aria-keyshortcuts="1">
      <b>"Say it"</b>
      <small>"{signed(price.goodwill)} goodwill with {slight.culprit.label}"</small>
      <Consequences person={slight.culprit} price={price}/>
    </MoveButton>
    <MoveButton move={:swallow} class="choice swallow" aria-keyshortcuts="2">
      <b>"Swallow it"</b>
      <small>"{units(slight.units)} into {subject.label}"</small>
      if ledger.filling(subject) + slight.units > capacity {
        <small class="risk">"It will be overfull"</small>
      }
    </MoveButton>
  </div>
}

pub view Spoke(slight: Slight, reaction: Reaction) {
  <OwnLine text={slight.words.retort}/>
  <Line speaker={slight.culprit} text={slight.words.comeback}/>
  <Remembered person={slight.culprit} reaction={reaction}/>
  <footer><Change person={slight.culprit} goodwill={-slight.barb}/><CarryOn/></footer>
}

const pleasantries: List<Text> = [
  "Of course.", "No problem at all.", "Ha ha. Yes.", "Absolutely fine.", "Mm-hm!", "Lovely.",
  "Right you are.",
]

pub view Swallowed(slight: Slight, game: Game) {
  id = game.ledger.remarks.size - 1
  subject = slight.gripe.subject
  lump = game.ledger.lump_with(id) else panic("a remark that was just swallowed isn't held")
  matters = lump.remarks.map(remark => remark.slight.words.matter)

  <OwnLine text={pleasantries[id % pleasantries.size]}/>
  <p class="setting">
    "You pipe {units(slight.units)} into the {subject.label} éclair."
    if matters.size > 1 { " {capitalized(listed(matters))} run together." }
  </p>
  <p class="line own thought">
    <b class="caption">"Inside the éclair"</b>
    <q>{charge(lump, game.day)}</q>
  </p>
  if game.ledger.is_overfull(subject) {
    <p class="risk">"It’s overfull, and will burst at whoever next touches the subject."</p>
  }
  <footer><CarryOn/></footer>
}

pub view Stopped(slight: Slight) {
  <p class="setting">{slight.words.close_call}</p>
  <Line speaker={slight.culprit} text={slight.words.second_thought}/>
  <p class="remembered promise">
    "{slight.culprit.label} has kept the promise about {slight.gripe.subject.label}, which uses it up."
  </p>
  <footer><Change person={slight.culprit} goodwill={kept_promise_goodwill}/><CarryOn/></footer>
}

pub view Kind(kindness: Kindness, is_hurt: Bool) {
  <p class="setting">{kindness.setting}</p>
  <Line speaker={kindness.friend} text={kindness.line}/>
  <p class="setting">
    "The {kindness.subject.label} éclair holds. "
    if is_hurt { "It ought to be a nice moment." } else { "It’s a nice moment." }
  </p>
  if is_hurt {
    <p class="remembered hurt">"{kindness.friend.label} is still hurt, so it earns nothing."</p>
  }
  <footer>
    <Change person={kindness.friend} goodwill={if is_hurt { 0 } else { kindness_goodwill }}/>
    <CarryOn/>
  </footer>
}

table forecast(day: Day) -> Str {
  :monday    => "You are Jo, the apprentice at Maison Odile. It’s the last week of your trial."
  :tuesday   => "The ovens are warm, the street is dark, and everything is fine."
  :wednesday => "It’s raining. The meringues can tell."
  :thursday  => "Last night you won several arguments, in the shower."
  :friday    => "Your dentist has written to ask what you’ve been grinding."
  :saturday  => "There is a queue down the street, and it can see you."
  :sunday    => "One more day. Your contract is on Odile’s desk, under a jar."
}
