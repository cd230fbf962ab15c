// Slights about who the apprentice is, and what the apprentice already knows.
import ../rules/kitchen { Slight, Words }

pub const slights: List<Slight> = [
  Slight {
    culprit: :mimi,
    gripe: :misnaming,
    units: 2,
    barb: 1,
    words: Words {
      matter: "the name badge",
      deed: "made me a badge that says “Joan”",
      setting: "Mimi has made you a name badge. It has glitter on it, and four letters.",
      line: "There! Now nobody will forget you, Joan.",
      retort: "It’s Jo. You had it, and then you kept going.",
      comeback: "But I’ve laminated it.",
      concession: "I’ve put a sticker over the end. It’s a bee. You’re Jo Bee.",
      close_call: "Mimi is making you a name badge. After two letters, the glitter pen starts to shake.",
      second_thought: "J, O, and stop. It does look drafty. Could I do you a duck?",
    },
  },
  Slight {
    culprit: :mimi,
    gripe: :misnaming,
    units: 3,
    barb: 2,
    words: Words {
      matter: "the work experience",
      deed: "introduced me to the mayor as the work experience",
      setting: "The mayor is being shown around. You have been here for seven months.",
      line: "And this is our little work experience, from the school.",
      retort: "I have a pension plan, Mimi.",
      comeback: "They teach them such long words now, Mr. Mayor.",
      concession: "Seven months! I thought that you were several different people.",
      close_call: "The mayor is being shown around. Mimi arrives at you without a plan.",
      second_thought: "And this is our little work… force. Our workforce. It pays tax.",
    },
  },
  Slight {
    culprit: :odile,
    gripe: :misnaming,
    units: 4,
    barb: 3,
    words: Words {
      matter: "the last apprentice",
      deed: "called me by the last apprentice’s name",
      setting: "Odile tastes your custard and, for the first time ever, almost smiles.",
      line: "That is perfect. I am proud of you, Gérard.",
      retort: "Gérard left in March, Chef. Through the window.",
      comeback: "Gérard would never have brought that up.",
      concession: "Jo. I do know. I try not to learn them, in case they leave.",
      close_call: "Odile tastes your custard, almost smiles, and consults the back of her hand.",
      second_thought: "I am proud of you, Jo. Also, eggs, bleach, ring the bank.",
    },
  },
  Slight {
    culprit: :bastien,
    gripe: :misnaming,
    units: 2,
    barb: 2,
    words: Words {
      matter: "the finger snap",
      deed: "snapped your fingers in place of my name",
      setting: "There is a clicking noise. It turns out to be addressed to you.",
      line: "You. Thing. Apron. Sieve.",
      retort: "It’s one syllable. It’s less work than the snap.",
      comeback: "I am saving my voice for the ganache.",
      concession: "Jo. There. It’s rather good, actually. Very efficient.",
      close_call: "Bastien’s finger and thumb meet in the air. He pretends to be salting something.",
      second_thought: "Jo. The sieve. Pl… There’s more, but I need to sit down.",
    },
  },
  Slight {
    culprit: :pim,
    gripe: :misnaming,
    units: 1,
    barb: 1,
    words: Words {
      matter: "the nickname",
      deed: "got the milkman calling me Lumpy",
      setting: "You made one bad béchamel, once, in your first week.",
      line: "All right, Lumpy? The milkman says hello, Lumpy.",
      retort: "It was one sauce, Pim. Let it die.",
      comeback: "I only give them to people I like.",
      concession: "I’ll tell the milkman. He’ll have to tell the postman.",
      close_call: "The milkman is at the door, and Pim is doing the introductions.",
      second_thought: "This is Lum… Jo. Lumjo. No. Just Jo. Ever so smooth.",
    },
  },
  Slight {
    culprit: :bastien,
    gripe: :patronizing,
    units: 3,
    barb: 1,
    words: Words {
      matter: "the egg lecture",
      deed: "explained to me what an egg is",
      setting: "You are separating your ninetieth egg. Bastien takes it out of your hand.",
      line: "Now, this has two parts. Stop me if I go too fast.",
      retort: "Is the yellow bit the one that went to college?",
      comeback: "It’s called the yolk, and I was getting to it.",
      concession: "Eggs are the only thing that I’m completely sure about.",
      close_call: "Bastien picks up your ninetieth egg, and draws a long, educational breath.",
      second_thought: "Now, this… is something that you’ve met. Carry on, both of you.",
    },
  },
  Slight {
    culprit: :bastien,
    gripe: :patronizing,
    units: 2,
    barb: 2,
    words: Words {
      matter: "the slow clap",
      deed: "applauded me for turning on an oven",
      setting: "You turn on the oven. Behind you, somebody begins to clap.",
      line: "And all by yourself! Did everybody see?",
      retort: "Stay for the encore. I’m putting your hat in it.",
      comeback: "This hat was fitted in Lyon.",
      concession: "I read that one should encourage the young. I may have skimmed.",
      close_call: "You turn on the oven. Behind you, there is exactly one clap.",
      second_thought: "A moth.",
    },
  },
  Slight {
    culprit: :mimi,
    gripe: :patronizing,
    units: 2,
    barb: 2,
    words: Words {
      matter: "the gold star",
      deed: "stuck a gold star on my forehead",
      setting: "You finish a twelve-layer opera cake. Something is pressed to your brow.",
      line: "Who’s a clever sausage?",
      retort: "The sausage has a diploma, Mimi.",
      comeback: "Then the sausage won’t be wanting its star.",
      concession: "I taught infants for eleven years. It comes up, like damp.",
      close_call: "You finish a twelve-layer opera cake. Mimi bears down with a gold star, and sticks it on herself.",
      second_thought: "Who’s a clever… colleague? That’s a very competent cake.",
    },
  },
  Slight {
    culprit: :mimi,
    gripe: :patronizing,
    units: 3,
    barb: 3,
    words: Words {
      matter: "the real job",
      deed: "asked me when I was getting a real job",
      setting: "You are hauling your ninth sack of flour. Mimi watches you, fondly.",
      line: "It’s a lovely hobby. What do you want to do for a job?",
      retort: "I thought that I might lean on a till.",
      comeback: "I have a bad hip, and that till has been very good to me.",
      concession: "My mother used to ask me that. I can’t think why I passed it on.",
      close_call: "Mimi watches you haul your ninth sack of flour, and tilts her head.",
      second_thought: "What do you want to do for a j… jam? What’s your favorite jam?",
    },
  },
  Slight {
    culprit: :odile,
    gripe: :patronizing,
    units: 3,
    barb: 2,
    words: Words {
      matter: "the child’s knife",
      deed: "gave me a plastic knife with a rabbit on it",
      setting: "You ask to slice the strawberries. Odile unlocks a special drawer.",
      line: "Begin with this one. The rabbit shows you which end to hold.",
      retort: "Does the rabbit do references? I’m thinking of leaving.",
      comeback: "The rabbit has been here longer than you.",
      concession: "The last one lost a fingertip. I still dream of it. Take a real knife.",
      close_call: "You ask to slice the strawberries. Odile unlocks a special drawer, and locks it again.",
      second_thought: "Take mine. The rabbit has retired to the country.",
    },
  },
]
