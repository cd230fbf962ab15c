// Slights about the apprentice's time.
import ../rules/kitchen { Slight, Words }

pub const slights: List<Slight> = [
  Slight {
    culprit: :odile,
    gripe: :overtime,
    units: 3,
    barb: 2,
    words: Words {
      matter: "the four o’clock start",
      deed: "called me in at four to watch dough rise",
      setting: "Odile called you in at four this morning. The emergency is a bowl of dough.",
      line: "Watch it. If it does anything, do not interfere.",
      retort: "So the dough gets to rest.",
      comeback: "The dough has a future in this business.",
      concession: "I used to sit up with it alone. I wanted company. Come at six.",
      close_call: "There’s a note on your hook that says “Come at 4”. Odile is turning the 4 into a 6.",
      second_thought: "The dough will rise unsupervised. It must learn some time.",
    },
  },
  Slight {
    culprit: :odile,
    gripe: :overtime,
    units: 4,
    barb: 3,
    words: Words {
      matter: "the birthday dinner",
      deed: "canceled my sister’s birthday for some almonds",
      setting: "You remind Odile that your sister’s birthday dinner is tonight.",
      line: "Impossible. These almonds are not all facing the same way.",
      retort: "I have one sister, Chef. You have nine thousand almonds.",
      comeback: "And not one of them has asked to leave early.",
      concession: "I had a sister. I still do, I suppose. Take yours a cake.",
      close_call: "You mention your sister’s birthday dinner. Odile looks at the almonds, and shuts her eyes.",
      second_thought: "Go. They may face wherever they like. Go quickly.",
    },
  },
  Slight {
    culprit: :odile,
    gripe: :overtime,
    units: 2,
    barb: 2,
    words: Words {
      matter: "the break",
      deed: "counted my trip to the freezer as a break",
      setting: "You ask about your break. Odile consults a small black book.",
      line: "You had it. You were in the freezer for nearly two minutes.",
      retort: "The door had shut, Chef. I was screaming.",
      comeback: "How you spend it is your own affair.",
      concession: "Twenty minutes, sitting down, at room temperature. I have noted it.",
      close_call: "You ask about your break. Odile opens the small black book, and crosses something out.",
      second_thought: "I am advised that the freezer is not a leisure facility. Sit.",
    },
  },
  Slight {
    culprit: :bastien,
    gripe: :overtime,
    units: 3,
    barb: 2,
    words: Words {
      matter: "the dentist",
      deed: "left me to close up for a dentist who serves cocktails",
      setting: "Bastien is leaving three hours early, in a silk shirt and a cloud of vetiver.",
      line: "Dentist. You can close up, can’t you?",
      retort: "Give my love to the dentist. That’s four times this month.",
      comeback: "I have a great many teeth.",
      concession: "She really is a dentist. It’s going badly. I’ll close tomorrow.",
      close_call: "Bastien reaches the door in a silk shirt, three hours early. He ties an apron over it.",
      second_thought: "I have a dent… a dent in this tin. I shall stay and see to it.",
    },
  },
  Slight {
    culprit: :pim,
    gripe: :overtime,
    units: 1,
    barb: 2,
    words: Words {
      matter: "the last bus",
      deed: "went on with a dream that had already cost me a bus",
      setting: "You missed your last bus for Pim’s dream. It turns out that there’s more.",
      line: "And then the horse was my uncle. No, wait. I’ve missed a bit.",
      retort: "Does the horse go past my flat, Pim?",
      comeback: "No. He doesn’t really go anywhere. That was the sad part.",
      concession: "I’ll write them down, and you can have them on the bus.",
      close_call: "Pim has had a dream. He takes a deep breath, and sees the clock.",
      second_thought: "Horse, uncle, sad. Run, you’ll just make it.",
    },
  },
  Slight {
    culprit: :odile,
    gripe: :rushing,
    units: 3,
    barb: 2,
    words: Words {
      matter: "the new menu",
      deed: "changed the menu with ten minutes to go",
      setting: "Eighty apricot tarts are ready. They’re due in the window in ten minutes.",
      line: "I have gone off apricots.",
      retort: "Could you go off things the night before?",
      comeback: "I can go off things at any time. Apprentices, for instance.",
      concession: "They were good tarts. I ate three in the office, out of guilt.",
      close_call: "Eighty apricot tarts are ready. Odile regards them as if they had spoken.",
      second_thought: "I have gone off… to the office. To feel this privately.",
    },
  },
  Slight {
    culprit: :odile,
    gripe: :rushing,
    units: 2,
    barb: 1,
    words: Words {
      matter: "the stopwatch",
      deed: "stood behind me with a stopwatch",
      setting: "You are piping rosettes. Something is ticking, just behind your ear.",
      line: "Ignore me. Be natural. Eleven seconds.",
      retort: "I’m faster when I’m not being defused.",
      comeback: "Fourteen, with the remark.",
      concession: "It was my father’s. It doesn’t even keep good time.",
      close_call: "Something starts ticking behind your ear. There is a plop, and it ticks more thickly.",
      second_thought: "Take your time. If anybody asks, the jam has always done that.",
    },
  },
  Slight {
    culprit: :mimi,
    gripe: :rushing,
    units: 4,
    barb: 2,
    words: Words {
      matter: "the wedding tower",
      deed: "promised a wedding tower in two hours without asking me",
      setting: "Mimi puts her head around the door, wearing her smallest smile.",
      line: "I’ve said yes to a teeny wedding. Three hundred choux. By two.",
      retort: "Wonderful. Which hundred and fifty are you doing?",
      comeback: "I do the saying yes! It’s very tiring!",
      concession: "The bride cried, and I can’t bear it. I’ll ask you first.",
      close_call: "Mimi is on the telephone to a bride, and gripping the counter with her free hand.",
      second_thought: "Three hundred by two? Of c… I’ll ask. No, I’ve never heard of it either.",
    },
  },
  Slight {
    culprit: :mimi,
    gripe: :rushing,
    units: 2,
    barb: 1,
    words: Words {
      matter: "the lost ticket",
      deed: "sat on an order for a week and then called it urgent",
      setting: "Mimi has found an order in her cardigan. It has been through the wash.",
      line: "This has just come in, and he’s outside.",
      retort: "It’s come in at forty degrees, with a spin.",
      comeback: "Well, it’s a very clean order.",
      concession: "I’ve been through all my cardigans. There are only two more.",
      close_call: "Mimi has found an order in her cardigan. She starts toward you, and turns on her heel.",
      second_thought: "I’ll tell him tomorrow, my love. If he argues, I’ll show him my hip.",
    },
  },
  Slight {
    culprit: :mimi,
    gripe: :rushing,
    units: 1,
    barb: 1,
    words: Words {
      matter: "the little bell",
      deed: "rang a little bell at me",
      setting: "Mimi has bought a little brass bell. You are four feet away.",
      line: "Ting ting! Are the madeleines any nearer?",
      retort: "They bake by heat, Mimi. Not by bell.",
      comeback: "Ting, she said, sadly.",
      concession: "I’ve put a marshmallow in it.",
      close_call: "Mimi raises a little brass bell, and catches the clapper just in time.",
      second_thought: "It’s an egg cup. I’ve bought an egg cup. No rush on the madeleines.",
    },
  },
]
