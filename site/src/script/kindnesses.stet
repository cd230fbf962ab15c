// The moments when somebody is nice, and so walks into an éclair that they may not have filled.
import ../rules/week { Kindness }

pub const kindnesses: List<Kindness> = [
  Kindness {
    friend: :pim,
    subject: :credit,
    setting: "Pim is eating an offcut with his eyes shut.",
    line: "Who made this? Somebody ought to tell them.",
  },
  Kindness {
    friend: :mimi,
    subject: :credit,
    setting: "Mimi has brought you a comment card with five stars on it.",
    line: "I think this one’s about you. You should get the credit.",
  },
  Kindness {
    friend: :odile,
    subject: :credit,
    setting: "Odile lifts one of your tartlets and looks underneath it for some time.",
    line: "Whose work is this? It is not wrong.",
  },
  Kindness {
    friend: :mimi,
    subject: :bench,
    setting: "Mimi has brought a single daisy, in an egg cup.",
    line: "I thought that your bench could do with a little something.",
  },
  Kindness {
    friend: :odile,
    subject: :bench,
    setting: "Odile runs a finger along your bench, and finds nothing on it.",
    line: "You keep a good station. Have you everything that you need?",
  },
  Kindness {
    friend: :bastien,
    subject: :bench,
    setting: "Bastien is on his knees, wedging a folded menu under your bench.",
    line: "It wobbled. One can’t do good work on a wobble.",
  },
  Kindness {
    friend: :pim,
    subject: :hours,
    setting: "Pim has made you a cup of tea, and warmed the cup.",
    line: "You look tired. Have you been getting enough time off?",
  },
  Kindness {
    friend: :bastien,
    subject: :hours,
    setting: "Bastien has quietly lined all your tins.",
    line: "That ought to save you ten minutes. Tell nobody.",
  },
  Kindness {
    friend: :mimi,
    subject: :hours,
    setting: "Mimi has put a stool behind the flour sacks, where nobody looks.",
    line: "Have five minutes, my love. I’ll say that you’re counting things.",
  },
  Kindness {
    friend: :pim,
    subject: :respect,
    setting: "Pim has written JO on a mug, in nail varnish.",
    line: "Everyone who’s staying gets a mug. Did I spell it right?",
  },
  Kindness {
    friend: :odile,
    subject: :respect,
    setting: "Odile holds out a spoon. She has never done this before.",
    line: "Taste. I would like your opinion.",
  },
  Kindness {
    friend: :bastien,
    subject: :respect,
    setting: "Bastien checks that nobody is listening.",
    line: "Between professionals: how do you get your choux so hollow?",
  },
]
