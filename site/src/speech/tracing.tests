// Looks for words in a speech that don't trace to what was in the éclair. No claim limits what the
// stock lines say, so they could accuse somebody of anything.
import ../rules/kitchen { Day, Gripe, Slight }
import ../rules/lump { Remark, merge }
import ../rules/outburst { Outburst }
import ../script/script { slights }
import ./tirade { compose }

// Each slight alone, and with each other one that could share its éclair.
fn fillings() -> List<List<Slight>> {
  var found = List<List<Slight>>()
  for first in slights {
    for second in slights.filter(slight => slight.gripe.subject == first.gripe.subject) {
      found.push(if first == second { [first] } else { [first, second] })
    }
  }

  found
}

// Monday's complaints are particular on the first of these, habitual on the next and then sweeping.
const days: List<Day> = [:monday, :wednesday, :friday]

fn speech_about(swallowed: [Slight], day: Day) -> Text {
  remarks = List.filled_by(swallowed.size, id => Remark {
    id,
    day: :monday,
    slight: swallowed[id],
    fate: :held,
  })

  subject = swallowed[0].gripe.subject
  compose(Outburst { day, subject, listener: :pim, accusations: merge(remarks) }).transcript()
}

// The sentences of a speech that quote nothing from its remarks.
fn stock_sentences(swallowed: [Slight], day: Day) -> List<Text> {
  var speech = speech_about(swallowed, day)
  for slight in swallowed {
    speech = speech.replace("“{slight.words.retort}”", "\n").replace(slight.words.deed, "…")
  }

  for slight in swallowed { speech = speech.replace(slight.words.matter, "…") }
  for stop in [". ", "! ", "? "] { speech = speech.replace(stop, "{stop}\n") }
  speech.lines()
    .filter(line => not line.is_blank() and not line.contains("…"))
    .map(line => "{line.trim()}")
}

// A sentence belongs here only if it accuses nobody of any one kind of thing.
const neutral: List<Text> = [
  "Oh, are we discussing who did what?", "Good.", "Let’s.",
  "Step away from the bench.", "No.", "Further.",
  "Have you got a minute?", "Of course you have.", "It’s one of mine.",
  "Look at me.", "No, at me.", "The one inside the apron.",
  "You’ll do, Pim.", "You’re nearest.",
  "And another thing!", "Do you know what I nearly said?", "And did I say this?", "I did not:",
]

test "a stock sentence is neutral, or is only heard when its own complaint was in the éclair" {
  // For each sentence, the complaints that were there every time that it was said.
  var grounds = Map<Text, List<Gripe>>()
  for swallowed in fillings() {
    gripes = swallowed.map(slight => slight.gripe)
    for sentence in days.flat_map(day => stock_sentences(swallowed, day)) {
      grounds.get_or_insert(sentence, gripes).retain(gripe => gripes.has(gripe))
    }
  }

  groundless = grounds.filter((_, gripes) => gripes.is_empty()).keys()
  expect groundless.filter(sentence => not neutral.has(sentence)) == []
  expect groundless.size == neutral.size
}

test "no stock sentence brings up an incident that wasn't in the éclair" {
  for swallowed in fillings() {
    stock = days.flat_map(day => stock_sentences(swallowed, day)).join(" ").lower_ascii()
    absent = slights.filter(slight => not swallowed.has(slight)).map(slight => slight.words.matter)
    expect absent.filter(matter => stock.contains(matter.replace("the ", ""))) == []
  }
}
