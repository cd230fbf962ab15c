// Plays whole weeks on the page, beside a game of the test's own, and reads every screen back. The
// proofs are about the game, and can't say that the page shows it truly.
import test_tabs { BrowserTab, css }
import ./playing { open_stored, stances }
import ./random_play { Odds, choices, kind_of_card, kinds_of_card, random_turns }
import ./rules/game { Game, Move }
import ./rules/kitchen { Person, Subject }
import ./rules/lump { Fate }
import ./speech/amends { pardon, plea }
import ./speech/prose { capitalized, signed, units }
import ./speech/reply { points }
import ./speech/tirade { compose }

fn after(game: Game, move: Move) -> Game {
  var next = game
  expect next.play(move)
  next
}

fn change(before: Game, now: Game, person: Person) -> Text {
  signed(now.goodwill(person) - before.goodwill(person))
}

fn new_promises(before: Game, now: Game) -> Map<Person, Subject> {
  var made = Map<Person, Subject>()
  for person in Person.all {
    subject = now.memory.promise(person) else continue
    if before.memory.promise(person) != subject { made[person] = subject }
  }

  made
}

fn newly_hurt(before: Game, now: Game) -> List<Person> {
  Person.all.filter(person => now.memory.wounds(person).size > before.memory.wounds(person).size)
}

fn button(game: Game, move: Move) -> Text {
  match move {
    :carry_on => css(".carry-on")
    :speak => css(".say")
    :swallow => css(".swallow")
    :confide(id) => css(".topic", showing: capitalized(game.ledger.remarks[id].slight.words.matter))
    :apologize(person) => css(".apology", showing: person.label)
  }
}

// What a choice's button should say, found by making the move and seeing what happens.
fn offer(game: Game, move: Move) -> Text {
  var next = after(game, move)
  while next.phase is :brink(..) | :tirade(_) { next = after(next, :carry_on) }
  var warning = ""
  for _, subject in new_promises(game, next) {
    warning.add(" Gets a promise about {subject.label}")
  }

  for person in newly_hurt(game, next) { warning.add(" Will hurt {person.label}") }
  if after(next, :carry_on).phase is :dismissed(_) { warning.add(" You’ll be let go") }
  piped = next.ledger.total_filling() - game.ledger.total_filling()
  match (move, next.phase) {
    (_, :spoke(slight, _)) =>
      "Say it {change(game, next, slight.culprit)} goodwill with {slight.culprit.label}{warning}"
    (_, :swallowed(slight)) => {
      subject = slight.gripe.subject
      risk = if next.ledger.is_overfull(subject) { " It will be overfull" } else { "" }
      "Swallow it {units(piped)} into {subject.label}{risk}"
    }
    (:confide(id), :reckoning(outburst, _)) => {
      price = "{outburst.subject.label} will burst, {change(game, next, outburst.listener)} ♥"
      "{capitalized(game.ledger.remarks[id].slight.words.matter)} {price}{warning}"
    }
    (_, :confided(slight, _)) => {
      price = "Lets {units(-piped)} out of {slight.gripe.subject.label}, {change(game, next, slight.culprit)} ♥"
      "{capitalized(slight.words.matter)} {price}{warning}"
    }
    (:apologize(person), _) =>
      "Apologize to {person.label} Ends the hurt, {change(game, next, person)} ♥"
    else => panic("that move isn't a choice")
  }
}

fn stance(game: Game, person: Person) -> Text {
  if game.memory.promise(person) is some(subject) { return "Promise: {subject.label}" }
  if game.memory.is_hurt(person) { "Hurt" } else { "" }
}

fn check_figures(tab: BrowserTab, game: Game) {
  expect tab.texts(css(".goodwill")) == Person.all.map(person => "{max(game.goodwill(person), 0)}")
  expect stances(tab) == Person.all.map(person => stance(game, person))
  expect tab.texts(css(".amount"))
    == Subject.all.map(subject => "{game.ledger.filling(subject)} of 8")
  for subject in Subject.all {
    expect tab.count(css(".counter .{subject.name} .dollop")) == game.ledger.filling(subject)
  }

  expect tab.count(css(".choice")) == choices(game).size
  for move in choices(game) { expect tab.texts(button(game, move)) == [offer(game, move)] }
}

fn check_card(tab: BrowserTab, before: Game, game: Game) {
  changed = Person.all.filter(person => game.goodwill(person) != before.goodwill(person))
  expect tab.texts(css(".change")).filter(text => not text.starts_with("±0"))
    == changed.map(person => "{change(before, game, person)} goodwill with {person.label}")

  news = tab.texts(css(".remembered"))
  expect news.filter(text => text.contains("promises")) == new_promises(before, game)
    .map((person, subject) => "{person.label} promises to be careful about {subject.label}.")
  expect news.filter(text => text.contains("is hurt")).map(text => "{text.cut(' ').0}")
    == newly_hurt(before, game).map(person => "{person.label}")

  lines = tab.texts(css(".line:not(.own)"))
  match game.phase {
    :morning => expect tab.texts(css(".story h2")) == [game.day.label]
    :choosing(slight) => expect lines == ["{slight.culprit.label} {slight.words.line}"]
    :spoke(slight, _) => expect lines == ["{slight.culprit.label} {slight.words.comeback}"]
    :swallowed(slight) => {
      expect tab.has_text(
        css(".story"),
        "pipe {units(slight.units)} into the {slight.gripe.subject.label}",
      )
    }
    :stopped(slight) => {
      expect tab.texts(css(".setting")) == [slight.words.close_call]
      expect lines == ["{slight.culprit.label} {slight.words.second_thought}"]
    }
    :kindness(kindness) => expect lines == ["{kindness.friend.label} {kindness.line}"]
    :brink(listener, subject) => {
      expect lines[0].starts_with(listener.label)
      expect tab.texts(css(".creak")) == ["The {subject.label} éclair creaks."]
    }
    :tirade(outburst) => {
      expect tab.texts(css(".speech p")).join("\n") == compose(outburst).transcript()
      expect tab.count(css(".splat")) == before.ledger.filling(outburst.subject)
    }
    :reckoning(outburst, _) => {
      expect tab.texts(css(".point")) == points(outburst)
        .map(point => "{point.finding.label} {signed(point.goodwill)} {point.text}")
    }
    :evening => expect tab.is_visible("Just go home")
    :confided(slight, _) => {
      expect lines == ["{slight.culprit.label} {slight.words.concession}"]
      expect tab.has_text(css(".line.own"), slight.words.deed)
      expect tab.has_text(
        css(".story"),
        "let {units(slight.units)} out of the {slight.gripe.subject.label}",
      )
    }
    :apologized(apology) => {
      expect tab.texts(css(".line.own q")) == [plea(apology)]
      expect lines == ["{apology.person.label} {pardon(apology.person)}"]
    }
    :dismissed(person) => {
      expect tab.texts(css(".story h2")) == ["Let go on a {game.day.label}"]
      expect tab.has_text(css(".story"), "{person.label} has no goodwill left.")
    }
    :survived => {
      fullest = Subject.all.map(subject => game.ledger.filling(subject)).sorted()[3]
      hurt = Person.all.count(person => game.memory.is_hurt(person))
      expect tab.texts(css(".story h2")) == [title(fullest, game.ledger.total_filling(), hurt)]
    }
  }
}

table title(fullest_eclair: Int, units_never_said: Int, people_hurt: Int) -> Str {
  ..9 | ..13 | 0 => "Light as choux"
  ..9 | ..21 | _ => "Holding together"
  _   | _    | _ => "The perfect employee"
}

fn fate_in_words(game: Game, fate: Fate) -> Text {
  match fate {
    :spoken => "Said at once"
    :held => "Still inside"
    :confided => "Let out quietly"
    :burst(number) => "Burst at {game.ledger.outbursts[number].listener.label}"
  }
}

fn check_notebook(tab: BrowserTab, game: Game) {
  tab.click("Notebook")
  outbursts = game.ledger.outbursts
  expect tab.texts(css(".transcript h3"))
    == outbursts.map(outburst => "To {outburst.listener.label}, on {outburst.day.label}")
  expect tab.texts(css(".transcript .speech p")).join("\n")
    == outbursts.map(outburst => compose(outburst).transcript()).join("\n")

  expect tab.texts(css("tbody td")) == game.ledger.remarks.flat_map(remark => {
    slight = remark.slight
    row: List<Text> = [
      remark.day.label, slight.culprit.label, slight.words.retort, slight.gripe.subject.label,
      "{slight.units}", fate_in_words(game, remark.fate),
    ]
    row
  })
}

const odds = Odds { speak: 0.15, converse: 1.0 }

// There's a week for each way of reaching each ending.
const endings: List<(Int, Text)> = [
  (328, "Light as choux"),
  (42, "Holding together"),       // By the units never said.
  (59, "Holding together"),       // By somebody's hurt.
  (9, "The perfect employee"),    // By the units never said.
  (456, "The perfect employee"),  // By an overfull éclair.
  (7, "Let go on a Thursday"),
]

test "every screen of a week agrees with the game" with test_tabs {
  set_time_limit(300s)
  (week, heading) = endings[each(0..endings.size)]
  tab = open_stored("\{\"week\":{week}}")
  turns = random_turns(week, odds)
  for turn in turns {
    tab.click(button(turn.before, turn.move))
    check_figures(tab, turn.after)
    check_card(tab, turn.before, turn.after)
  }

  expect tab.texts(css(".story h2")) == [heading]
  check_notebook(tab, turns[turns.size - 1].after)
}

test "between them, those weeks show every kind of card, and burst every éclair" {
  games = endings.flat_map(((week, _)) => random_turns(week, odds)).map(turn => turn.after)
  expect Set.of(games.map(game => "{kind_of_card(game.phase)}")).size == kinds_of_card
  expect Subject.all.all(subject => games.any(game => game.outburst()?.subject == subject))
}
