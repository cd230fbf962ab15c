import ./ending { parting_for }
import ./samples { slight }

const theft = slight(:bastien, :stealing, 3)
const mess = slight(:bastien, :dumping, 1)

fn kindness(friend: Person, subject: Subject) -> Scene {
  :kindness(Kindness { friend, subject, setting: "", line: "" })
}

// A game at its first scene, in a week where nothing happens after Monday.
fn monday(scenes: List<Scene>) -> Game {
  var game = Game(Week { days: [scenes, [], [], [], [], [], []] })
  play(edit game, [:carry_on])
  game
}

fn play(edit game: Game, moves: [Move]) {
  for move in moves { expect game.play(move) }
}

// Bastien has overfilled the credit éclair, and the first of these scenes has begun.
fn overfilled(later: List<Scene>) -> Game {
  var game = monday(List.filled(3, Scene.slight(theft)) + later)
  for _ in 0..3 { play(edit game, [:swallow, :carry_on]) }
  game
}

test "speaking costs goodwill, swallowing doesn't, and a kindness earns some" {
  var game = monday([:slight(theft), :slight(theft), kindness(:pim, :credit)])
  play(edit game, [:swallow, :carry_on, :speak, :carry_on])
  expect Person.all.map(person => game.goodwill(person)) == [5, 3, 5, 6]
  expect game.ledger.filling(:credit) == 3
}

test "a retort has to be dealt with, and only once" {
  var game = monday([:slight(theft)])
  expect not game.play(:carry_on)
  play(edit game, [:swallow])
  expect not game.play(:swallow) and not game.play(:speak) and not game.play(:confide(0))
}

test "an overfull éclair waits for its subject, and bursts at whoever raises it" {
  var game = overfilled([kindness(:mimi, :hours), kindness(:pim, :credit)])
  expect game.phase is :kindness(_)
  play(edit game, [:carry_on])
  expect game.phase == :brink(:pim, :credit)
  play(edit game, [:carry_on, :carry_on, :carry_on])
  expect game.phase == :evening and game.ledger.filling(:credit) == 0
  expect Person.all.map(person => game.goodwill(person)) == [5, 5, 6, 2]
}

test "a slight that sets off an outburst can still be spoken or swallowed" {
  blame = slight(:odile, :blaming, 2)
  var game = overfilled([:slight(blame)])
  expect not game.play(:swallow)
  play(edit game, [:carry_on, :carry_on, :carry_on])
  expect game.phase == :choosing(blame) and game.ledger.outbursts[0].units() == 9
}

test "a quiet word about an overfull éclair aims the outburst" {
  var game = overfilled([])
  play(edit game, [:confide(1), :carry_on, :carry_on, :carry_on])
  expect game.goodwill(:bastien) == 8 and game.day == :tuesday and game.phase == :morning
}

test "a quiet word sets off an overfull éclair on any evening, even the last" {
  for day in Day.all {
    var game = overfilled([])
    while game.day != day { play(edit game, [:carry_on, :carry_on]) }
    play(edit game, [:confide(2)])
    expect game.phase == :brink(:bastien, :credit)
    play(edit game, [:carry_on, :carry_on, :carry_on])
    expect game.ledger.filling(:credit) == 0 and game.goodwill(:bastien) == 8
    expect game.phase == (if day == :sunday { :survived } else { :morning })
  }
}

test "a quiet word goes worse the longer it's put off, and there's one a night" {
  for (nights, goodwill) in [(0, 6), (1, 6), (2, 5), (3, 5), (4, 4)] {
    var game = monday([:slight(theft), :slight(slight(:pim, :dumping, 1))])
    play(edit game, [:swallow, :carry_on, :swallow, :carry_on])
    for _ in 0..nights { play(edit game, [:carry_on, :carry_on]) }
    play(edit game, [:confide(0)])
    expect game.goodwill(:bastien) == goodwill and game.ledger.filling(:credit) == 0
    expect not game.play(:confide(1))
  }
}

test "the week ends early when somebody has no goodwill left" {
  var game = monday([:slight(mess), :slight(theft), :slight(theft), :slight(theft)])
  for _ in 0..3 { play(edit game, [:speak, :carry_on]) }
  expect game.phase == :dismissed(:bastien) and not game.play(:carry_on)
}

test "the week is survived after Sunday evening" {
  var game = monday([])
  for _ in 0..12 { play(edit game, [:carry_on]) }
  expect game.day == :sunday and game.phase == :evening
  play(edit game, [:carry_on])
  expect game.phase == :survived and not game.play(:carry_on)
}

test "a verdict below zero hurts its listener, whose kindnesses then earn nothing" {
  var game = overfilled([kindness(:pim, :credit), kindness(:pim, :hours), kindness(:mimi, :hours)])
  play(edit game, List.filled(5, Move.carry_on))
  expect game.phase == :evening and game.memory.wounds(:pim) == [:outburst(:credit, :monday)]
  expect Person.all.map(person => game.goodwill(person)) == [5, 5, 6, 2]
  expect Person.all.filter(person => game.memory.is_hurt(person)) == [:pim]
}

test "an apology is for the evening, to somebody who's hurt, instead of a quiet word" {
  var game = overfilled([kindness(:pim, :credit), :slight(theft)])
  play(edit game, [:carry_on, :carry_on, :carry_on, :swallow])
  expect not game.play(:apologize(:pim))
  play(edit game, [:carry_on])
  expect not game.play(:apologize(:mimi))

  var confiding = copy game
  play(edit confiding, [:confide(3)])
  expect not confiding.play(:apologize(:pim))

  play(edit game, [:apologize(:pim)])
  expect not game.play(:confide(3))
  play(edit game, [:carry_on, :carry_on])
  expect game.phase == :evening and not game.play(:apologize(:pim))
}

test "a retort to somebody who's hurt gets no promise, and is nothing more to apologize for" {
  var game = monday([
    kindness(:bastien, :hours),
    kindness(:bastien, :hours),
    :slight(mess),
    :slight(theft),
    :slight(mess),
  ])
  play(edit game, [:carry_on])
  for _ in 0..3 { play(edit game, [:carry_on, :speak]) }
  expect game.goodwill(:bastien) == 1 and game.memory.promise(:bastien) is none
  expect game.memory.wounds(:bastien) == [:retort(theft)]
}

test "a retort that ends the job gets no promise" {
  var game = monday(List.filled(7, Scene.slight(theft)))
  for _ in 0..3 { play(edit game, [:speak, :carry_on, :carry_on]) }
  play(edit game, [:speak])
  expect game.goodwill(:bastien) == 0 and game.phase == :spoke(theft, :unmoved)
  expect game.memory.promise(:bastien) is none
}

test "a promise outlasts a kindness, and a fair outburst about something else" {
  var game = overfilled([:slight(mess), kindness(:bastien, :bench), :slight(theft)])
  play(edit game, [:speak] + List.filled(5, Move.carry_on))
  expect game.ledger.outbursts[0].goodwill() == 3 and game.phase == :choosing(theft)
  expect game.memory.promise(:bastien) == :bench
}

test "a quiet word only gets a promise if it bursts an éclair" {
  var quiet = monday([:slight(theft)]), loud = overfilled([])
  play(edit quiet, [:swallow, :carry_on, :confide(0)])
  play(edit loud, [:confide(0), :carry_on, :carry_on])
  expect quiet.memory.promise(:bastien) is none and loud.memory.promise(:bastien) == :credit
}

test "somebody can be hurt again, and a second apology names only what came after the first" {
  day: List<Scene> = [:slight(mess), :slight(theft)]
  kindnesses = List.filled(4, kindness(:bastien, :hours))
  var game = Game(Week { days: [kindnesses + day, day.reversed(), [], [], [], [], []] })
  play(edit game, List.filled(5, Move.carry_on))
  play(edit game, [:speak, :carry_on, :speak, :carry_on, :apologize(:bastien), :carry_on])
  play(edit game, [:carry_on, :speak, :carry_on, :speak, :carry_on])
  expect parting_for(game.memory, :bastien) == :hurt

  play(edit game, [:apologize(:bastien)])
  expect game.memory.apologies.map(apology => apology.wounds) == [[:retort(theft)], [:retort(mess)]]
}
