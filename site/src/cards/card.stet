// The card in the middle of the kitchen, which tells the story and offers the next move.
import ../rules/game { Game }
import ../rules/price { retort_price }
import ./bursts
import ./endings
import ./evening
import ./scenes

pub view Card(game: Game) {
  // Each new card takes the focus, so that a screen reader starts from its top. That could cut
  // off a notice that came with the page, so the notice is also the card's description.
  <section
    class="story"
    aria-label="What’s happening"
    aria-describedby="notice"
    tabindex="-1"
    autofocus
  >
    match game.phase {
      :morning => <scenes.Morning game={game}/>
      :choosing(slight) => <scenes.Choosing
        slight={slight}
        ledger={game.ledger}
        price={retort_price(game, slight)}
      />
      :spoke(slight, reaction) => <scenes.Spoke slight={slight} reaction={reaction}/>
      :swallowed(slight) => <scenes.Swallowed slight={slight} game={game}/>
      :stopped(slight) => <scenes.Stopped slight={slight}/>
      :kindness(kindness) => <scenes.Kind
        kindness={kindness}
        is_hurt={game.memory.is_hurt(kindness.friend)}
      />
      :brink(listener, subject) => <bursts.Brink
        listener={listener}
        subject={subject}
        scene={game.scene()}
      />
      :tirade(outburst) => <bursts.Tirade outburst={outburst}/>
      :reckoning(outburst, reaction) => <bursts.Reckoning
        outburst={outburst}
        reaction={reaction}
        game={game}
      />
      :evening => <evening.Evening game={game}/>
      :confided(slight, hardness) => <evening.Confided slight={slight} hardness={hardness}/>
      :apologized(apology) => <evening.Apologized apology={apology}/>
      :dismissed(person) => <endings.Dismissed person={person} day={game.day} ledger={game.ledger}/>
      :survived => <endings.Survived ledger={game.ledger} memory={game.memory}/>
    }
  </section>
}
