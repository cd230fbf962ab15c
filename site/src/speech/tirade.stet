// Composes the apprentice's speech. Only the words that join it up are stock. Each charge comes
// from a lump, and each piece of evidence from a remark in that lump.
import ../rules/kitchen { Day, Gripe, Subject }
import ../rules/lump { Lump }
import ../rules/outburst { Outburst }
import ./prose { capitalized, listed }

pub data Tirade { opening: Text, address: Text, passages: List<Passage>, closing: Text }

// One accusation. It ends with the retort that was hardest to swallow.
pub data Passage { lead_in: Text, charge: Text, evidence: Text, retort: Text }

pub fn compose(outburst: Outburst) -> Tirade {
  // The speech has a passage for each accusation, and no others.
  claim result.passages.size == outburst.accusations.size

  // Each passage gives its own accusation's evidence, dated from the day of the speech.
  claim every at, lump in outburst.accusations {
    result.passages[at].charge == charge(lump, outburst.day)
      and result.passages[at].evidence == evidence(lump, outburst.day).join(" ")
  }

  // The retort that it quotes is that of its heaviest remark.
  claim every at, lump in outburst.accusations {
    any quoted in lump.remarks {
      result.passages[at].retort == "{preamble(at)} “{quoted.slight.words.retort}”"
        and every remark in lump.remarks { remark.slight.units <= quoted.slight.units }
    }
  }

  // It names the listener, with their worst offense if they have one.
  spec name = outburst.listener.label
  claim if outburst.worst_offense() is some(worst) {
    result.address == "Don’t think that I’ve forgotten {worst.slight.words.matter}, {name}."
  } else {
    result.address == "You’ll do, {name}. You’re nearest."
  }

  var passages = List<Passage>()
  for at, lump in outburst.accusations {
    heaviest = lump.remarks.max_by(remark => remark.slight.units) else panic("a lump is empty")
    passages.push(Passage {
      lead_in: if at == 0 { "" } else { "And another thing!" },
      charge: charge(lump, outburst.day),
      evidence: evidence(lump, outburst.day).join(" "),
      retort: "{preamble(at)} “{heaviest.slight.words.retort}”",
    })
  }

  last = outburst.accusations.last() else panic("an outburst has no accusation")
  Tirade {
    opening: opening(outburst.subject),
    address: address(outburst),
    passages,
    closing: closing(last.gripe),
  }
}

pub fn Tirade.transcript(self) -> Text {
  middle = @passages.map(passage => {
    heading = "{passage.lead_in} {passage.charge}"
    "{heading.trim()}\n{passage.evidence} {passage.retort}\n"
  })

  "{@opening}\n{@address}\n{middle.join("")}{@closing}"
}

// The one line that's for this listener alone.
fn address(outburst: Outburst) -> Text {
  name = outburst.listener.label
  worst = outburst.worst_offense() else return "You’ll do, {name}. You’re nearest."
  "Don’t think that I’ve forgotten {worst.slight.words.matter}, {name}."
}

// What a lump has come to mean. The harder it is, the less that has to do with what happened.
pub fn charge(lump: Lump, today: Day) -> Text {
  match lump.hardness(today) {
    :particular => "I mind about {listed(lump.remarks.map(remark => remark.slight.words.matter))}."
    :habitual => "You keep {habit(lump.gripe)}."
    :sweeping => generalization(lump.gripe)
  }
}

fn evidence(lump: Lump, today: Day) -> List<Text> {
  // There's a sentence for each remark, and no others.
  claim result.size == lump.remarks.size
  claim every at, sentence in result { sentence == testimony(lump, at, today) }

  List.filled_by(lump.remarks.size, at => testimony(lump, at, today))
}

// The apprentice is past caring who did what, so every deed is put to the listener.
fn testimony(lump: Lump, at: Int, today: Day) -> Text {
  require 0 <= at < lump.remarks.size

  // It says just what was done, and when.
  spec done = lump.remarks[at].slight.words.deed
  spec when = time_due(lump, at, today)
  claim result == "{capitalized(when)} you {done}." or result == "And {when} you {done}!"

  remark = lump.remarks[at]
  is_same_day = at > 0 and lump.remarks[at - 1].day == remark.day
  time = if is_same_day { "then" } else { day_name(remark.day, today) }
  is_climax = at > 0 and at == lump.remarks.size - 1
  deed = remark.slight.words.deed
  if is_climax { "And {time} you {deed}!" } else { "{capitalized(time)} you {deed}." }
}

// "Then" means the same day as the deed before.
spec fn time_due(lump: Lump, at: Int, today: Day) -> Str {
  require 0 <= at < lump.remarks.size

  day = lump.remarks[at].day
  match day {
    _ if lump.remarks.get(at - 1)?.day == day => "then"
    _ if day == today => "today"
    _ if day.next() == today => "yesterday"
    :monday => "on Monday"
    :tuesday => "on Tuesday"
    :wednesday => "on Wednesday"
    :thursday => "on Thursday"
    :friday => "on Friday"
    :saturday => "on Saturday"
    :sunday => "on Sunday"
  }
}

fn day_name(day: Day, today: Day) -> Text {
  match Int(today) - Int(day) {
    0 => "today"
    1 => "yesterday"
    else => "on {day.label}"
  }
}

table preamble(passage: Int) -> Str {
  0    => "Do you know what I nearly said?"
  else => "And did I say this? I did not:"
}

table habit(gripe: Gripe) -> Str {
  :stealing    => "taking the credit for my work"
  :blaming     => "handing me your mistakes"
  :borrowing   => "helping yourself to my things"
  :dumping     => "leaving your mess with me"
  :overtime    => "spending my time for me"
  :rushing     => "making your hurry my problem"
  :misnaming   => "forgetting who I am"
  :patronizing => "talking down to me"
}

table generalization(gripe: Gripe) -> Str {
  :stealing    => "You steal EVERYTHING I make!"
  :blaming     => "You ALWAYS make it my fault!"
  :borrowing   => "You take EVERYTHING I own!"
  :dumping     => "You ALWAYS treat me like a bin!"
  :overtime    => "You NEVER let me have a life!"
  :rushing     => "You ALWAYS want it yesterday!"
  :misnaming   => "You have NEVER known who I am!"
  :patronizing => "You ALWAYS treat me like a child!"
}

table opening(subject: Subject) -> Str {
  :credit  => "Oh, are we discussing who did what? Good. Let’s."
  :bench   => "Step away from the bench. No. Further."
  :hours   => "Have you got a minute? Of course you have. It’s one of mine."
  :respect => "Look at me. No, at me. The one inside the apron."
}

// The last line rubs in the last accusation, so that it doesn't make one of its own.
table closing(gripe: Gripe) -> Str {
  :stealing    => "And this speech is MINE, in case you were thinking of using it."
  :blaming     => "And before you ask, THIS is not my fault EITHER."
  :borrowing   => "And NO, you may NOT borrow a cloth for that."
  :dumping     => "It is HALF A METER of MARBLE, and it is ALL I HAVE."
  :overtime    => "And NO, I will NOT be staying late to make this up."
  :rushing     => "And I will finish this sentence WHEN IT IS READY."
  :misnaming   => "My name is JO. There will be a TEST."
  :patronizing => "Do say if any of those words were TOO LONG for you."
}
