// Slights about who gets the praise, and who gets the blame.
import ../rules/kitchen { Slight, Words }

pub const slights: List<Slight> = [
  Slight {
    culprit: :bastien,
    gripe: :stealing,
    units: 3,
    barb: 2,
    words: Words {
      matter: "the lemon tart",
      deed: "passed off my lemon tart as your own",
      setting: "Bastien is showing the flour rep a lemon tart. It is your lemon tart.",
      line: "Oh, this? It came to me in a dream.",
      retort: "It came to you on a tray. I was carrying it.",
      comeback: "In the dream, you were a good deal quieter.",
      apology: "It was better than mine, and I panicked. It’s your tart.",
    },
  },
  Slight {
    culprit: :bastien,
    gripe: :stealing,
    units: 4,
    barb: 3,
    words: Words {
      matter: "the magazine",
      deed: "told a magazine that you invented my glaze",
      setting: "A magazine has come to photograph your mirror glaze, and Bastien’s jaw.",
      line: "Jo, would you step out of shot? You’re reflected in my glaze.",
      retort: "That’s the only part of it with the right name on.",
      comeback: "They’re going to print that. They have asked me how to spell it.",
      apology: "I’ll write in. They do corrections, on page ninety, very small.",
    },
  },
  Slight {
    culprit: :bastien,
    gripe: :stealing,
    units: 2,
    barb: 1,
    words: Words {
      matter: "the royal “we”",
      deed: "said “we” about two hundred croissants that I rolled alone",
      setting: "You have rolled two hundred croissants. Bastien has had a coffee.",
      line: "Look what we can do when we pull together.",
      retort: "Which one was yours? I’d like to frame it.",
      comeback: "Morale is also an ingredient.",
      apology: "It was a very wide “we”. I’ll narrow it.",
    },
  },
  Slight {
    culprit: :mimi,
    gripe: :stealing,
    units: 2,
    barb: 2,
    words: Words {
      matter: "the sugar swan",
      deed: "let a customer think that you made my sugar swan",
      setting: "A customer is admiring the sugar swan that took your fingerprints.",
      line: "Oh, it’s nothing, madame. I just have a feel for necks.",
      retort: "So do I, Mimi. I’m having it now.",
      comeback: "That’s the new one, madame. We keep it in the back.",
      apology: "She looked so impressed. Nobody’s ever impressed by a till.",
    },
  },
  Slight {
    culprit: :odile,
    gripe: :stealing,
    units: 3,
    barb: 3,
    words: Words {
      matter: "the family recipe",
      deed: "said that my praline was your grandmother’s",
      setting: "Your burnt-honey praline is on the menu. Odile is chalking up its name.",
      line: "“Grandmother’s Praline.” It sells better with a dead woman behind it.",
      retort: "I’m twenty-three, Chef, and only dead on my feet.",
      comeback: "My grandmother also answered back. She was let go.",
      apology: "My first chef did that to me. I swore that I never would. Well.",
    },
  },
  Slight {
    culprit: :bastien,
    gripe: :blaming,
    units: 3,
    barb: 2,
    words: Words {
      matter: "the split custard",
      deed: "split the custard and pointed at me",
      setting: "Bastien’s custard has split. He hears footsteps, and hands you the spoon.",
      line: "Oh, Jo. What have you done?",
      retort: "I’ve held a spoon for four seconds.",
      comeback: "And look what it led to.",
      apology: "I have never split a custard. Officially. Thank you for not saying.",
    },
  },
  Slight {
    culprit: :bastien,
    gripe: :blaming,
    units: 2,
    barb: 2,
    words: Words {
      matter: "the soufflé",
      deed: "said that my footsteps sank your soufflé",
      setting: "Bastien opens the oven for the fifth time. The soufflé gives up.",
      line: "Somebody in this kitchen walks very heavily.",
      retort: "It saw your face five times, Bastien. It made a choice.",
      comeback: "That soufflé and I were very close.",
      apology: "I can’t stop looking at them. I worry that they’re lonely.",
    },
  },
  Slight {
    culprit: :odile,
    gripe: :blaming,
    units: 4,
    barb: 3,
    words: Words {
      matter: "the butter order",
      deed: "forgot the butter order and had me apologize for it",
      setting: "There is no butter. The unsent order is sticking out of Odile’s pocket.",
      line: "Ring the hotel and tell them that you’re sorry. Sound young.",
      retort: "Shall I read them the order? It’s in your pocket.",
      comeback: "What is in my pocket is a matter for management.",
      apology: "I found it at noon. I have been too ashamed to take it out.",
    },
  },
  Slight {
    culprit: :mimi,
    gripe: :blaming,
    units: 2,
    barb: 1,
    words: Words {
      matter: "the birthday cake",
      deed: "wrote down the wrong age and blamed my piping",
      setting: "The ticket says 90, in Mimi’s handwriting. The birthday girl is forty.",
      line: "I’m so sorry, madame. Our apprentice goes by appearances.",
      retort: "Our apprentice goes by the ticket. Shall I fetch it?",
      comeback: "It’s a four! It’s a four with a generous spirit!",
      apology: "My fours do close up at the top. I’ll practice.",
    },
  },
  Slight {
    culprit: :pim,
    gripe: :blaming,
    units: 1,
    barb: 1,
    words: Words {
      matter: "the big bowl",
      deed: "chipped the big bowl and said that I had stacked it funny",
      setting: "There is a crash from the sink, and then a thoughtful silence.",
      line: "I think it was stacked funny. By somebody. Before.",
      retort: "It was stacked in your hands, Pim.",
      comeback: "They were very soapy hands.",
      apology: "It was me. I’ve kept the chip. I didn’t know who to give it to.",
    },
  },
]
