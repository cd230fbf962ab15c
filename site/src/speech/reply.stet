// Puts the kitchen's response to an outburst into words.
import ../rules/kitchen { Person }
import ../rules/lump { Remark }
import ../rules/outburst { Outburst }
import ./prose { capitalized, listed }
import ./tirade { charge }

pub table Finding | label: Str {
  fair            | "Fair"
  misaimed        | "Wrong person"
  overblown       | "Too sweeping"
}

pub data Point { key finding: Finding, text: Text, goodwill: Int }

// The listener's answer, with a point for each way in which the outburst struck them.
pub fn points(outburst: Outburst) -> List<Point> {
  // The points explain the whole change in goodwill.
  claim result.sum(point => point.goodwill) == outburst.goodwill()

  var owned = List<Remark>(), disowned = List<Remark>(), quotes = List<Text>()
  for at, accusation in outburst.accusations {
    invariant owned.size - disowned.size - quotes.size
      == outburst.accusations[..at].sum(heard => outburst.judge(heard).goodwill())

    judgment = outburst.judge(accusation)
    owned.extend(judgment.owned)
    disowned.extend(judgment.disowned)
    if judgment.is_overblown { quotes.push("“{charge(accusation, outburst.day)}”") }
  }

  var found = List<Point>()
  if not owned.is_empty() {
    text = "{capitalized(matters(owned))}: {admission(outburst.listener)}"
    found.push(Point { finding: :fair, text, goodwill: owned.size })
  }

  if not disowned.is_empty() {
    text = "{attributions(disowned)} {protest(outburst.listener)}"
    found.push(Point { finding: :misaimed, text, goodwill: -disowned.size })
  }

  if not quotes.is_empty() {
    text = "{quotes.join(" ")} {objection(outburst.listener)}"
    found.push(Point { finding: :overblown, text, goodwill: -quotes.size })
  }

  found
}

// What the real culprits do, on hearing somebody else blamed.
pub fn asides(outburst: Outburst) -> List<Text> {
  disowned = outburst.accusations.flat_map(accusation => outburst.judge(accusation).disowned)
  culprits(disowned).map(culprit => "{culprit.label} {evasion(culprit)}.")
}

fn culprits(remarks: [Remark]) -> List<Person> {
  Person.all.filter(person => remarks.any(remark => remark.slight.culprit == person))
}

fn matters(remarks: [Remark]) -> Text { listed(remarks.map(remark => remark.slight.words.matter)) }

fn attributions(remarks: [Remark]) -> Text {
  sentences = culprits(remarks).map(culprit => {
    theirs = remarks.filter(remark => remark.slight.culprit == culprit)
    "{capitalized(matters(theirs))}? That was {culprit.label}."
  })

  sentences.join(" ")
}

table admission(listener: Person) -> Str {
  :odile   => "yes. That was me, and you are right to say so."
  :bastien => "I was, in a technical sense, responsible."
  :mimi    => "oh, my love. That was me, wasn’t it?"
  :pim     => "I did do that. I’m glad that you’ve told me."
}

table protest(listener: Person) -> Str {
  :odile   => "I do not sign for other people’s deliveries."
  :bastien => "I only take credit for good things."
  :mimi    => "I was out front, smiling!"
  :pim     => "I was just doing the spoons."
}

table objection(listener: Person) -> Str {
  :odile   => "No. In this kitchen, we measure."
  :bastien => "Please. I am not that consistent."
  :mimi    => "Well, that’s just a fib, and you know it."
  :pim     => "I don’t think I’ve had time to be that bad."
}

table evasion(culprit: Person) -> Str {
  :odile   => "is reading a thermometer very closely"
  :bastien => "has reversed into the cold room"
  :mimi    => "thinks that she heard the shop bell"
  :pim     => "is washing a clean plate"
}
