// The pieces that cards are made from.
import ../rules/game { Move }
import ../rules/kitchen { Person }
import ../rules/memory { Reaction }
import ../rules/price { Price }
import ../speech/prose { signed }
import ../state

pub view MoveButton(move: Move, children: view(), ...button) {
  <button type="button" on.click={state.play(move)} ...>children()</button>
}

pub view CarryOn(label: Str = "Carry on") {
  <MoveButton move={:carry_on} class="primary carry-on">{label}</MoveButton>
}

pub view Line(speaker: Person, text: Str) {
  <p class="line {speaker.name}"><b class="caption">{speaker.label}</b> <q>{text}</q></p>
}

pub view OwnLine(text: Str) {
  <p class="line own"><b class="caption">"You"</b> <q>{text}</q></p>
}

pub view Change(person: Person, goodwill: Int) {
  <p class="change" class.loss={goodwill < 0}>"{signed(goodwill)} goodwill with {person.label}"</p>
}

// The lines on a choice's button that say what it will bring, besides goodwill.
pub view Consequences(person: Person, price: Price) {
  match price.reaction {
    :unmoved => {}
    :promises(subject) => <small class="promise">"Gets a promise about {subject.label}"</small>
    :hurt(_) => <small class="risk">"Will hurt {person.label}"</small>
  }
  if price.ends_job { <small class="risk last-straw">"You’ll be let go"</small> }
}

// Says what somebody will remember of this card.
pub view Remembered(person: Person, reaction: Reaction) {
  match reaction {
    :unmoved => {}
    :promises(subject) => <p class="remembered promise">
      "{person.label} promises to be careful about {subject.label}."
    </p>
    :hurt(:retort(_)) => <p class="remembered hurt">
      "{person.label} was trying, and is hurt, until you apologize. The promise is off."
    </p>
    :hurt(:outburst(..)) => <p class="remembered hurt">
      "{person.label} is hurt, until you apologize."
    </p>
  }
}
