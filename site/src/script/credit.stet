// Slights about who gets the praise, and who gets the blame.
import ../rules/kitchen { Slight, Words }

pub const slights: List<Slight> = [
  Slight {
    culprit: :bastien,
    gripe: :stealing,
    units: 3,
    barb: 2,
    words: Words {
      matter: "the lemon tart",
      deed: "passed off my lemon tart as your own",
      setting: "Bastien is showing the flour rep a lemon tart. It is your lemon tart.",
      line: "Oh, this? It came to me in a dream.",
      retort: "It came to you on a tray. I was carrying it.",
      comeback: "In the dream, you were a good deal quieter.",
      concession: "It was better than mine, and I panicked. It’s your tart.",
      close_call: "Bastien is showing the flour rep your lemon tart. He catches your eye.",
      second_thought: "It came to me in a… on a tray. From Jo. I was awake throughout.",
    },
  },
  Slight {
    culprit: :bastien,
    gripe: :stealing,
    units: 4,
    barb: 3,
    words: Words {
      matter: "the magazine",
      deed: "told a magazine that you invented my glaze",
      setting: "A magazine has come to photograph your mirror glaze, and Bastien’s jaw.",
      line: "Jo, would you step out of shot? You’re reflected in my glaze.",
      retort: "That’s the only part of it with the right name on.",
      comeback: "They’re going to print that. They have asked me how to spell it.",
      concession: "I’ll write in. They do corrections, on page ninety, very small.",
      close_call: "The photographer asks whose glaze it is. Bastien’s jaw works for some time.",
      second_thought: "Jo’s. Put Jo in front. I shall be the reflection.",
    },
  },
  Slight {
    culprit: :bastien,
    gripe: :stealing,
    units: 2,
    barb: 1,
    words: Words {
      matter: "the royal “we”",
      deed: "said “we” about two hundred croissants that I rolled alone",
      setting: "You have rolled two hundred croissants. Bastien has had a coffee.",
      line: "Look what we can do when we pull together.",
      retort: "Which one was yours? I’d like to frame it.",
      comeback: "Morale is also an ingredient.",
      concession: "It was a very wide “we”. I’ll narrow it.",
      close_call: "Bastien surveys your two hundred croissants over the rim of his coffee.",
      second_thought: "Look what w… what wuh… what one of us can do.",
    },
  },
  Slight {
    culprit: :mimi,
    gripe: :stealing,
    units: 2,
    barb: 2,
    words: Words {
      matter: "the sugar swan",
      deed: "let a customer think that you made my sugar swan",
      setting: "A customer is admiring the sugar swan that took your fingerprints.",
      line: "Oh, it’s nothing, madame. I just have a feel for necks.",
      retort: "So do I, Mimi. I’m having it now.",
      comeback: "That’s the new one, madame. We keep it in the back.",
      concession: "She looked so impressed. Nobody’s ever impressed by a till.",
      close_call: "A customer is admiring your sugar swan. Mimi’s hand gets halfway to her heart.",
      second_thought: "Oh, it’s nothing, madame. To do with me. It’s nothing to do with me.",
    },
  },
  Slight {
    culprit: :odile,
    gripe: :stealing,
    units: 3,
    barb: 3,
    words: Words {
      matter: "the family recipe",
      deed: "said that my praline was your grandmother’s",
      setting: "Your burnt-honey praline is on the menu. Odile is chalking up its name.",
      line: "“Grandmother’s Praline.” It sells better with a dead woman behind it.",
      retort: "I’m twenty-three, Chef, and only dead on my feet.",
      comeback: "My grandmother also answered back. She was let go.",
      concession: "My first chef did that to me. I swore that I never would. Well.",
      close_call: "Odile is chalking up your praline. She gets as far as “Grand”, and stops.",
      second_thought: "“Grand Praline, by Jo.” My grandmother could not boil water.",
    },
  },
  Slight {
    culprit: :bastien,
    gripe: :blaming,
    units: 3,
    barb: 2,
    words: Words {
      matter: "the split custard",
      deed: "split the custard and pointed at me",
      setting: "Bastien’s custard has split. He hears footsteps, and hands you the spoon.",
      line: "Oh, Jo. What have you done?",
      retort: "I’ve held a spoon for four seconds.",
      comeback: "And look what it led to.",
      concession: "I have never split a custard. Officially. Thank you for not saying.",
      close_call: "Bastien’s custard has split. He holds out the spoon to you, and can’t let go of it.",
      second_thought: "Oh, Jo. What have… I… done? What a horrible sentence.",
    },
  },
  Slight {
    culprit: :bastien,
    gripe: :blaming,
    units: 2,
    barb: 2,
    words: Words {
      matter: "the soufflé",
      deed: "said that my footsteps sank your soufflé",
      setting: "Bastien opens the oven for the fifth time. The soufflé gives up.",
      line: "Somebody in this kitchen walks very heavily.",
      retort: "It saw your face five times, Bastien. It made a choice.",
      comeback: "That soufflé and I were very close.",
      concession: "I can’t stop looking at them. I worry that they’re lonely.",
      close_call: "The soufflé gives up. Bastien looks at your feet, and then at his own oven glove.",
      second_thought: "Somebody in this kitchen loves too much.",
    },
  },
  Slight {
    culprit: :odile,
    gripe: :blaming,
    units: 4,
    barb: 3,
    words: Words {
      matter: "the butter order",
      deed: "forgot the butter order and had me apologize for it",
      setting: "There is no butter. The unsent order is sticking out of Odile’s pocket.",
      line: "Ring the hotel and tell them that you’re sorry. Sound young.",
      retort: "Shall I read them the order? It’s in your pocket.",
      comeback: "What is in my pocket is a matter for management.",
      concession: "I found it at noon. I have been too ashamed to take it out.",
      close_call: "There is no butter. Odile holds out the telephone, and her pocket rustles.",
      second_thought: "No. I will ring the hotel myself. How does it go? “Sorry”?",
    },
  },
  Slight {
    culprit: :mimi,
    gripe: :blaming,
    units: 2,
    barb: 1,
    words: Words {
      matter: "the birthday cake",
      deed: "wrote down the wrong age and blamed my piping",
      setting: "The ticket says 90, in Mimi’s handwriting. The birthday girl is forty.",
      line: "I’m so sorry, madame. Our apprentice goes by appearances.",
      retort: "Our apprentice goes by the ticket. Shall I fetch it?",
      comeback: "It’s a four! It’s a four with a generous spirit!",
      concession: "My fours do close up at the top. I’ll practice.",
      close_call: "The cake says 90, and the birthday girl is forty. Mimi’s finger drifts toward you, and back.",
      second_thought: "That’s my handwriting, madame. Think of it as a forecast.",
    },
  },
  Slight {
    culprit: :pim,
    gripe: :blaming,
    units: 1,
    barb: 1,
    words: Words {
      matter: "the big bowl",
      deed: "chipped the big bowl and said that I had stacked it funny",
      setting: "There is a crash from the sink, and then a thoughtful silence.",
      line: "I think it was stacked funny. By somebody. Before.",
      retort: "It was stacked in your hands, Pim.",
      comeback: "They were very soapy hands.",
      concession: "It was me. I’ve kept the chip. I didn’t know who to give it to.",
      close_call: "There is a crash from the sink, and then the sound of a conscience.",
      second_thought: "It was stacked f… fine. It was stacked lovely. I dropped it funny.",
    },
  },
]
