// The rules in full, and the keys.
import widgets/shortcuts
import ./rules/ending { Ending, heavy_limit, light_limit }
import ./rules/game { Move, starting_goodwill }
import ./rules/ledger { capacity }

pub const commands = [
  shortcuts.Command { id: Move.speak, label: "Say it", keys: "1" },
  shortcuts.Command { id: Move.swallow, label: "Swallow it", keys: "2" },
  shortcuts.Command { id: Move.carry_on, label: "Carry on", keys: "right" },
]

pub view Help() {
  <p>
    <strong>"Last until Sunday night. "</strong>
    "Each coworker starts with {starting_goodwill} goodwill (♥), and if anybody’s runs out, you’re "
    "let go. Saying a retort costs goodwill. Swallowing it fills the éclair for its subject."
  </p>
  <p>
    <strong>"Filling mingles. "</strong>
    "Each dollop is one unit, marked with whoever caused it. Similar complaints merge into a lump, "
    "which sets a step with each night and each remark that joins it. After two steps it says “you "
    "keep”, and after four it’s sweeping."
  </p>
  <p>
    <strong>"Have a quiet word. "</strong>
    "Each evening you can let out one remark. That earns 1 goodwill while its lump is soft, nothing "
    "once it says “you keep”, and costs 1 once it’s sweeping. A hardened complaint can still soften "
    "when a remark is let out of its lump."
  </p>
  <p>
    <strong>"Watch the tickets. "</strong>
    "They show who will raise what today, and a ♥ marks a kindness. An éclair with more than "
    "{capacity} units bursts at whoever next touches its subject. A quiet word touches it too, so "
    "you can aim."
  </p>
  <p>
    <strong>"People know what they did. "</strong>
    "An outburst earns 1 goodwill for each remark that was the listener’s own fault, and costs 1 for "
    "each that wasn’t. A sweeping accusation costs 1 more, unless two of its remarks were theirs."
  </p>
  <p>
    <strong>"What you never said decides the ending. "</strong>
    "Survive with up to {light_limit} units left in all, and you’re “{Ending.light.title}”. With up "
    "to {heavy_limit}, you’re “{Ending.heavy.title}”. With more, or with any one éclair over "
    "{capacity} units, you’re “{Ending.leaden.title}”."
  </p>
  <shortcuts.Sheet commands={commands}/>
}
