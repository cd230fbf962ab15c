// Puts an apology into words.
import ../rules/kitchen { Person }
import ../rules/memory { Apology, Wound }
import ./prose { listed }

pub fn plea(apology: Apology) -> Text {
  var regrets = List<Text>()
  for at, wound in apology.wounds {
    // One éclair can burst at the same person twice in a day.
    regrets.push("for {name(wound, apology.wounds[..at].has(wound))}")
  }

  "{apology.person.label}, I’m sorry {listed(regrets)}."
}

fn name(wound: Wound, is_repeat: Bool) -> Text {
  match wound {
    :outburst(subject, day) if is_repeat => "{day.label}’s second outburst about {subject.label}"
    :outburst(subject, day) => "{day.label}’s outburst about {subject.label}"
    :retort(slight) => "what I said about {slight.words.matter}"
  }
}

pub table pardon(person: Person) -> Str {
  :odile   => "I had not noticed. I have now stopped not noticing. Thank you."
  :bastien => "I forgive you. I had a longer speech, but it made me cry in the cold room."
  :mimi    => "Oh, come here, my love. I’ll have to ring round and take some things back."
  :pim     => "That’s all right. I’ve been washing your bowls last, and it’s been killing me."
}
