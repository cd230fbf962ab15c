// Slights about the apprentice's tools, and the half meter of marble that they live on.
import ../rules/kitchen { Slight, Words }

pub const slights: List<Slight> = [
  Slight {
    culprit: :pim,
    gripe: :borrowing,
    units: 3,
    barb: 2,
    words: Words {
      matter: "the good whisk",
      deed: "unblocked a drain with my good whisk",
      setting: "Your good whisk was a present from your mother. It is down the drain.",
      line: "It’s got lovely reach, this.",
      retort: "So have I, Pim. Put it down.",
      comeback: "I was going to rinse it.",
      concession: "I’ve boiled it twice. I said sorry to it as well.",
      close_call: "Pim is kneeling at the drain with your good whisk. He lays it down on a clean cloth.",
      second_thought: "No. That’s somebody’s present. I’ll use my arm, it’s only mine.",
    },
  },
  Slight {
    culprit: :pim,
    gripe: :borrowing,
    units: 2,
    barb: 1,
    words: Words {
      matter: "the dry towel",
      deed: "took my only dry towel",
      setting: "You reach for your towel with a hot tray coming. Pim is wearing it.",
      line: "Funny, there’s always a dry one on your hook.",
      retort: "It’s not a spring, Pim. I put them there.",
      comeback: "Oh. I thought that it was a lucky hook.",
      concession: "I’ve hung two there. I’ll look at them, but that’s all.",
      close_call: "Pim’s dripping hands stop an inch from your towel. He begins to flap them.",
      second_thought: "You’re all right. I’m usually dry by about four.",
    },
  },
  Slight {
    culprit: :bastien,
    gripe: :borrowing,
    units: 3,
    barb: 2,
    words: Words {
      matter: "the palette knife",
      deed: "had my palette knife engraved with your initials",
      setting: "Your palette knife has been missing for days. It’s back, with a monogram.",
      line: "A tool chooses its master. It’s nobody’s fault.",
      retort: "Does the B stand for Burglar?",
      comeback: "It’s in italics. Burglars don’t use italics.",
      concession: "The engraver thinks that he can turn a B into a fat J.",
      close_call: "Bastien is leaving for the engraver’s. At the door, he slides your palette knife out of his sleeve.",
      second_thought: "It chose me, but I’ve told it that it can never be.",
    },
  },
  Slight {
    culprit: :mimi,
    gripe: :borrowing,
    units: 1,
    barb: 1,
    words: Words {
      matter: "the tweezers",
      deed: "did your eyebrows with my gold-leaf tweezers",
      setting: "Your gold-leaf tweezers are by the till. Mimi’s eyebrows are glinting.",
      line: "These are marvelous. Are they from the chemist?",
      retort: "That’s eleven euros of eyebrow, Mimi.",
      comeback: "And worth every cent, I’d have said.",
      concession: "I’ve had so many compliments. But yes. I’ll buy my own.",
      close_call: "Mimi has your gold-leaf tweezers halfway to her face. She lowers them.",
      second_thought: "No. Let them meet in the middle. They’ve been apart for so long.",
    },
  },
  Slight {
    culprit: :odile,
    gripe: :borrowing,
    units: 2,
    barb: 3,
    words: Words {
      matter: "the sandwich",
      deed: "ate my lunch and reviewed it",
      setting: "You left a sandwich on your bench. Odile is finishing it.",
      line: "Underseasoned. We will not be selling this.",
      retort: "We weren’t selling it, Chef. We were looking forward to it.",
      comeback: "Then you should look forward to more mustard.",
      concession: "I forget that some food is just for eating. I owe you a lunch.",
      close_call: "Odile lifts the lid of your sandwich, and closes it like a coffin.",
      second_thought: "This is yours. I have no opinion of it. The mustard is on the second shelf.",
    },
  },
  Slight {
    culprit: :pim,
    gripe: :dumping,
    units: 4,
    barb: 2,
    words: Words {
      matter: "the wet pans",
      deed: "stacked wet pans on my meringues",
      setting: "Your meringues have been drying for six hours. Pim has found them a lid.",
      line: "I ran out of rack. These white things are ever so absorbent.",
      retort: "They were six hours of my life, and now they’re soup.",
      comeback: "I’ll just go and stand by the bins for a bit.",
      concession: "I didn’t know that they were finished. I’ll ask what things are.",
      close_call: "Pim is standing over your meringues with nine wet pans. He takes one long step back.",
      second_thought: "I’ve run out of rack, so I’m being it.",
    },
  },
  Slight {
    culprit: :pim,
    gripe: :dumping,
    units: 2,
    barb: 2,
    words: Words {
      matter: "the mop bucket",
      deed: "parked the mop bucket where I stand",
      setting: "You step up to your bench. Your left foot is suddenly warm.",
      line: "Mind the bucket.",
      retort: "That works better beforehand, Pim.",
      comeback: "I did think it beforehand.",
      concession: "I’ve chalked it a parking space. It’s over by the door.",
      close_call: "The mop bucket rolls toward your bench, slows, and is reversed out again.",
      second_thought: "Mind the bucket. That’s beforehand, that is. There isn’t even a bucket.",
    },
  },
  Slight {
    culprit: :bastien,
    gripe: :dumping,
    units: 3,
    barb: 1,
    words: Words {
      matter: "the chocolate",
      deed: "tempered chocolate all over my bench and strolled off",
      setting: "Your bench is under a thin, glossy, perfectly tempered sheet of chocolate.",
      line: "I used yours, since mine was clean.",
      retort: "I’ll chip it off and post it to you.",
      comeback: "Do listen to the snap, though.",
      concession: "I’ll scrape it. Somebody will have to show me the scraper.",
      close_call: "Bastien tilts a bowl of chocolate over your bench, sighs, and carries it to his own.",
      second_thought: "So this is mine. It still has the plastic on.",
    },
  },
  Slight {
    culprit: :mimi,
    gripe: :dumping,
    units: 2,
    barb: 2,
    words: Words {
      matter: "the coffee cups",
      deed: "left seven coffee cups in my flour",
      setting: "There are six half-drunk coffees on your bench. Here comes Mimi.",
      line: "Just popping this here for one second, my love.",
      retort: "Lovely. It can be with its family.",
      comeback: "Well, I can’t leave them out front. It looks terrible.",
      concession: "I come back here to stop smiling. I’ll take the cups with me.",
      close_call: "Mimi’s coffee is coming in to land on your flour. It circles, and goes around again.",
      second_thought: "Just popping this in my… cardigan, my love. Ooh. That’s warm.",
    },
  },
  Slight {
    culprit: :odile,
    gripe: :dumping,
    units: 3,
    barb: 3,
    words: Words {
      matter: "the tax returns",
      deed: "did your taxes on my puff pastry",
      setting: "Nine years of receipts are laid out across your resting puff pastry.",
      line: "Touch nothing. They are in order.",
      retort: "They’re in butter, Chef.",
      comeback: "So is everything that I own. Work around them.",
      concession: "The office frightens me. It’s warmer by your bench.",
      close_call: "Odile advances on your puff pastry with nine years of receipts, and halts.",
      second_thought: "It is resting. One of us should. I will use Bastien.",
    },
  },
]
