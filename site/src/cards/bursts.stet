// The three cards of an outburst: the moment before, the speech and the answer.
import ../rules/game { Game }
import ../rules/kitchen { Person, Subject }
import ../rules/memory { Reaction }
import ../rules/outburst { Outburst }
import ../rules/week { Scene }
import ../speech/prose { signed }
import ../speech/reply
import ../speech/tirade { compose }
import ./parts { CarryOn, Change, Line, OwnLine, Remembered }

pub view Brink(listener: Person, subject: Subject, scene: Scene?) {
  match scene {
    some(:slight(slight)) => {
      <p class="setting">{slight.words.setting}</p>
      <Line speaker={listener} text={slight.words.line}/>
    }
    some(:kindness(kindness)) => {
      <p class="setting">{kindness.setting}</p>
      <Line speaker={listener} text={kindness.line}/>
    }
    none => {
      <OwnLine text="{listener.label}, have you got a second? It’s only a small thing."/>
      <Line speaker={listener} text="Go on."/>
    }
  }
  <p class="creak">"The {subject.label} éclair creaks."</p>
  <footer><CarryOn label="Try to hold it in"/></footer>
}

pub view Tirade(outburst: Outburst) {
  <div class="delivery"><Speech outburst={outburst}/></div>
  <footer><CarryOn label="Breathe"/></footer>
}

pub view Speech(outburst: Outburst) {
  speech = compose(outburst)

  <blockquote class="speech">
    <p>{speech.opening}</p>
    <p>{speech.address}</p>
    for at, passage in speech.passages key at {
      <p class="charge">"{passage.lead_in} {passage.charge}"</p>
      <p class="evidence">"{passage.evidence} " <em>{passage.retort}</em></p>
    }
    <p class="closing">{speech.closing}</p>
  </blockquote>
}

pub view Reckoning(outburst: Outburst, reaction: Reaction, game: Game) {
  scene = game.scene()

  <p class="setting">"Something drips. {outburst.listener.label} takes it point by point."</p>
  for point in reply.points(outburst) {
    <p class="point {point.finding.name}">
      <b>"{point.finding.label} {signed(point.goodwill)}"</b>
      <q>{point.text}</q>
    </p>
  }

  asides = reply.asides(outburst)

  if not asides.is_empty() { <p class="setting">{asides.join(" ")}</p> }
  <Remembered person={outburst.listener} reaction={reaction}/>

  // The brink has already shown the slight beginning, so the story has to go back for it.
  if scene is some(:slight(slight)) and game.memory.would_stop(slight) {
    <p class="setting">"{slight.culprit.label} asks to go out and come in again."</p>
  }
  <footer>
    <Change person={outburst.listener} goodwill={outburst.goodwill()}/>
    <CarryOn
      label={if scene is some(:slight(_)) { "Now, where were we?" } else { "Fetch a cloth" }}
    />
  </footer>
}
