// The last card of a week, however it ends.
import ../questions
import ../rules/ending { ending_for }
import ../rules/kitchen { Day, Person }
import ../rules/ledger { Ledger }
import ../rules/tally { Tally }
import ../speech/prose { units }
import ./parts { Line }

pub view Survived(ledger: Ledger) {
  ending = ending_for(ledger)

  <h2>{ending.title}</h2>
  <Line speaker={:odile} text="You have survived. Sign here, Jo, beside the jam."/>
  <p class="setting">{ending.epilogue}</p>
  <Summary ledger={ledger}/>
}

pub view Dismissed(person: Person, day: Day, ledger: Ledger) {
  <h2>"Let go on a {day.label}"</h2>
  <Line speaker={person} text={last_straw(person)}/>
  <p class="setting">"{person.label} has no goodwill left. You hang up your apron."</p>
  <Summary ledger={ledger}/>
}

view Summary(ledger: Ledger) {
  tally = Tally(ledger.remarks)
  said = ledger.remarks.count(remark => remark.fate == :spoken).with_noun("retort", "retorts")

  <p class="summary">"You said {said} on the spot, and swallowed {units(tally.swallowed())}."</p>
  <ul class="tally">
    <li><b>"{tally.confided}"</b>" let out quietly"</li>
    <li><b>"{tally.burst}"</b>" on the walls"</li>
    <li><b>"{tally.held}"</b>" never said"</li>
  </ul>
  <footer>
    <button type="button" on.click={questions.start_over()}>"Try this week again"</button>
    <button type="button" class="primary" on.click={questions.ask_which_week()}>
      "Work a different week"
    </button>
  </footer>
}

table last_straw(person: Person) -> Str {
  :odile   => "You may leave by the door. Not everybody has."
  :bastien => "Chef, either the apprentice goes, or I take my jaw elsewhere."
  :mimi    => "I’ve had a little word with Chef, my love. I’ll need the badge back."
  :pim     => "Chef asked why I was crying in the sink, and I’m no good at lying."
}
