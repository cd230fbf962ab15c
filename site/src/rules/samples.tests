import ./kitchen { Gripe, Person, Slight, Units, Words }

// A slight whose words are all made from `name`, so that a test can tell where they end up.
pub fn slight(culprit: Person, gripe: Gripe, units: Units, name: Str = "thing") -> Slight {
  words = Words {
    matter: "the {name}",
    deed: "did the {name}",
    setting: "",
    line: "",
    retort: "Not the {name}.",
    comeback: "",
    apology: "",
  }

  Slight { culprit, gripe, units, barb: 2, words }
}
