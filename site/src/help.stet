// The rules in full, and the keys.
import widgets/shortcuts
import ./rules/ending { Ending, heavy_limit, light_limit }
import ./rules/game { Move, apology_goodwill, kept_promise_goodwill, starting_goodwill }
import ./rules/ledger { capacity }

pub const commands = [
  shortcuts.Command { id: Move.speak, label: "Say it", keys: "1" },
  shortcuts.Command { id: Move.swallow, label: "Swallow it", keys: "2" },
  shortcuts.Command { id: Move.carry_on, label: "Carry on", keys: "right" },
]

pub view Help() {
  <p>
    <strong>"Last until Sunday night. "</strong>
    "Each coworker starts with {starting_goodwill} goodwill (♥), and if anybody’s runs out, you’re "
    "let go. Saying a retort costs goodwill. Swallowing it fills the éclair for its subject."
  </p>
  <p>
    <strong>"Filling mingles. "</strong>
    "Each dollop is one unit, marked with whoever caused it. Similar complaints merge into a lump, "
    "which sets a step with each night and each remark that joins it. After two steps it says “you "
    "keep”, and after four it’s sweeping."
  </p>
  <p>
    <strong>"Have a quiet word. "</strong>
    "Each evening you can let out one remark. That earns 1 goodwill while its lump is soft, nothing "
    "once it says “you keep”, and costs 1 once it’s sweeping. A hardened complaint can still soften "
    "when a remark is let out of its lump."
  </p>
  <p>
    <strong>"Watch the tickets. "</strong>
    "They show who will raise what today, and a ♥ marks a kindness. An éclair with more than "
    "{capacity} units bursts at whoever next touches its subject. A quiet word touches it too, so "
    "you can aim."
  </p>
  <p>
    <strong>"People know what they did. "</strong>
    "An outburst earns 1 goodwill for each remark that was the listener’s own fault, and costs 1 for "
    "each that wasn’t. A sweeping accusation costs 1 more, unless two of its remarks were theirs."
  </p>
  <p>
    <strong>"Speaking up gets a promise. "</strong>
    "Say a retort, and its culprit promises to mind that subject, unless it ends the job. So does the "
    "listener to an outburst whose verdict is above zero. Somebody who’s hurt, or already holds a "
    "promise, makes no new one, and a quiet word that bursts nothing gets none."
  </p>
  <p>
    <strong>"A promise stops one slight. "</strong>
    "It’s their next on that subject, and its ticket is marked “Promised”. They catch themselves, "
    "which earns {kept_promise_goodwill} goodwill, with no retort and no filling. A kindness doesn’t use "
    "the promise up. An overfull éclair still bursts at them first, and then it depends on the verdict."
  </p>
  <p>
    <strong>"People get hurt. "</strong>
    "A verdict below zero hurts its listener. So does any retort to somebody who holds a promise, "
    "whatever its subject: they were trying. Hurt cancels their promise, and their kindnesses earn "
    "nothing. Other prices stay the same."
  </p>
  <p>
    <strong>"Only an apology ends it. "</strong>
    "Each evening, instead of a quiet word, you can apologize to one hurt person, for all that hurt "
    "them. That earns {apology_goodwill} goodwill. It touches no subject, lets nothing out and restores no promise."
  </p>
  <p>
    <strong>"What you never said decides the ending. "</strong>
    "Survive with up to {light_limit} units left in all, and you’re “{Ending.light.title}”. With up "
    "to {heavy_limit}, you’re “{Ending.heavy.title}”. With more, or with any one éclair over "
    "{capacity} units, you’re “{Ending.leaden.title}”. If anybody is still hurt, "
    "“{Ending.light.title}” becomes “{Ending.heavy.title}”. Each coworker has a parting line, for what they remember."
  </p>
  <shortcuts.Sheet commands={commands}/>
}
