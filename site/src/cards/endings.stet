// The last card of a week, however it ends.
import ../questions
import ../rules/ending { Parting, ending_for, parting_for }
import ../rules/kitchen { Day, Person }
import ../rules/ledger { Ledger }
import ../rules/memory { Memory }
import ../rules/tally { Tally }
import ../speech/prose { units }
import ./parts { Line }

pub view Survived(ledger: Ledger, memory: Memory) {
  ending = ending_for(ledger, memory)

  <h2>{ending.title}</h2>
  <Line speaker={:odile} text="You have survived. Sign here, Jo, beside the jam."/>
  <p class="setting">{ending.epilogue}</p>
  <ul class="partings" aria-label="Parting words">
    for person in Person.all {
      <li class="parting {person.name}">
        <b class="caption">{person.label}</b>
        <q>{farewell(person, parting_for(memory, person))}</q>
      </li>
    }
  </ul>
  <Summary ledger={ledger}/>
}

pub view Dismissed(person: Person, day: Day, ledger: Ledger) {
  <h2>"Let go on a {day.label}"</h2>
  <Line speaker={person} text={last_straw(person)}/>
  <p class="setting">"{person.label} has no goodwill left. You hang up your apron."</p>
  <Summary ledger={ledger}/>
}

view Summary(ledger: Ledger) {
  tally = Tally(ledger.remarks)
  said = ledger.remarks.count(remark => remark.fate == :spoken).with_noun("retort", "retorts")

  <p class="summary">"You said {said} on the spot, and swallowed {units(tally.swallowed())}."</p>
  <ul class="tally">
    <li><b>"{tally.confided}"</b>" let out quietly"</li>
    <li><b>"{tally.burst}"</b>" on the walls"</li>
    <li><b>"{tally.held}"</b>" never said"</li>
  </ul>
  <footer>
    <button type="button" on.click={questions.start_over()}>"Try this week again"</button>
    <button type="button" class="primary" on.click={questions.ask_which_week()}>
      "Work a different week"
    </button>
  </footer>
}

table last_straw(person: Person) -> Str {
  :odile   => "You may leave by the door. Not everybody has."
  :bastien => "Chef, either the apprentice goes, or I take my jaw elsewhere."
  :mimi    => "I’ve had a little word with Chef, my love. I’ll need the badge back."
  :pim     => "Chef asked why I was crying in the sink, and I’m no good at lying."
}

table farewell(person: Person, parting: Parting) -> Str {
  :odile   | :hurt      => "What you said is in the small black book. In ink."
  :odile   | :forgiving => "Your apology was correctly seasoned."
  :odile   | :proud     => "I kept my word. Do not tell the suppliers."
  :odile   | :plain     => "Six o’clock tomorrow. Bring both hands."
  :bastien | :hurt      => "I’m not wounded. This is simply how I stand now."
  :bastien | :forgiving => "I forgave you rather beautifully, I thought."
  :bastien | :proud     => "I’ve grown as a person. Does it show in profile?"
  :bastien | :plain     => "I always said that you’d last. I’ll start tonight."
  :mimi    | :hurt      => "Congratulations. There’s no “my love” on that."
  :mimi    | :forgiving => "You said sorry so nicely. I’ve had it laminated."
  :mimi    | :proud     => "I kept a promise, my love! I’ve told the whole queue."
  :mimi    | :plain     => "Staying? Lovely. I’ll take back your leaving card."
  :pim     | :hurt      => "Well done. I’m fine. It’s just the steam."
  :pim     | :forgiving => "Nobody’s said sorry to me before, only “behind”."
  :pim     | :proud     => "I remembered, didn’t I? I wrote it on my glove."
  :pim     | :plain     => "See you tomorrow. I’ll be by the sink."
}
