// The week so far: each speech in full, what the kitchen remembers, and what became of every
// retort.
import fields
import extra/data_table
import ./cards/bursts { Speech }
import ./rules/ledger { Ledger }
import ./rules/lump { Remark }
import ./rules/memory { Memory }
import ./rules/outburst { Outburst }
import ./speech/amends { plea }
import ./speech/tirade { compose }

data Entry {
  id: Int,
  day: Text,
  culprit: Text,
  retort: Text,
  subject: Text,
  units: Int,
  fate: Text,
}

Entry is fields.Fields

fn entry(remark: Remark, ledger: Ledger) -> Entry {
  slight = remark.slight
  fate: Text = match remark.fate {
    :spoken => "Said at once"
    :held => "Still inside"
    :confided => "Let out quietly"
    :burst(number) => "Burst at {ledger.outbursts[number].listener.label}"
  }

  Entry {
    id: remark.id,
    day: remark.day.label,
    culprit: slight.culprit.label,
    retort: slight.words.retort,
    subject: slight.gripe.subject.label,
    units: slight.units,
    fate,
  }
}

pub view Notebook(ledger: Ledger, memory: Memory) {
  // There's no way to turn the page, so one page has to hold a whole week's retorts.
  var query = data_table.Query { page_size: 50 }
  live entries = ledger.remarks.map(remark => entry(remark, ledger))
  live columns = [
    data_table.column("day", "Day", sortable: false),
    data_table.column("culprit", "For"),
    data_table.column("retort", "Retort", sortable: false),
    data_table.column("subject", "Subject"),
    data_table.column("units", "Units", numeric: true),
    data_table.column("fate", "Fate"),
  ]
  live table =
    data_table.table(@entries, row => "{row.id}", @columns, query: @query, on.query: @query = value)

  for number, outburst in ledger.outbursts key number { <Transcript outburst={outburst}/> }
  <Memories memory={memory}/>
  <h3>"Every retort"</h3>
  <data_table.Table
    table={@table}
    label="Every retort"
    empty="Nobody has said anything yet. Give them a minute."
  />
}

view Memories(memory: Memory) {
  if not memory.stops.is_empty() {
    <h3>"Stopped slights"</h3>
    <ul aria-label="Stopped slights">
      for at, stop in memory.stops key at {
        slight = stop.slight

        <li>
          <b>"{stop.day.label}: "</b>
          "{slight.culprit.label}’s promise about {slight.gripe.subject.label} stopped {slight.words.matter}."
        </li>
      }
    </ul>
  }
  if not memory.apologies.is_empty() {
    <h3>"Apologies"</h3>
    <ul aria-label="Apologies">
      for at, apology in memory.apologies key at {
        <li><b>"{apology.day.label}: "</b><q>{plea(apology)}</q></li>
      }
    </ul>
  }
}

view Transcript(outburst: Outburst) {
  var copy_status = ""

  action copy_speech() {
    skip if running

    is_copied = await Clipboard.write(compose(outburst).transcript())
    @copy_status = if is_copied { "Copied." } else { "This browser wouldn’t copy it." }
  }

  <div class="transcript stack">
    <div class="row">
      <h3>"To {outburst.listener.label}, on {outburst.day.label}"</h3>
      <span class="end" role="status">{@copy_status}</span>
      <button type="button" class="small" on.click={copy_speech()}>"Copy this speech"</button>
    </div>
    <Speech outburst={outburst}/>
  </div>
}
