import codec
import sha256

fn check(week: Week) {
  for scenes in week.days {
    expect scenes.size == 5 and scenes.count(scene => scene is :kindness(_)) == 1
  }

  all = week.days.flat_map(scenes => scenes)
  for scene in all { expect all.count(other => other == scene) == 1 }
}

test "the first week is full, and repeats nothing" { check(deal(1)) }
test "so is any other" (number: Int) { check(deal(number)) }

expect deal(2) == deal(2) and deal(2) != deal(3)

// All that the rules read of a scene. Its words can change freely.
fn numbers(scene: Scene) -> Text {
  match scene {
    :slight(slight) => "{slight.culprit.name} {slight.gripe.name} {slight.units} {slight.barb}"
    :kindness(kindness) => "{kindness.friend.name} {kindness.subject.name}"
  }
}

// If this fails, an old save would replay against other scenes, and accuse people of remarks that
// the player never swallowed. Raise current_rules in state.stet before changing the digest.
test "a saved week's number still deals the same scenes" {
  weeks = [1, 2, 3, 4, 5, 6, 654_321, 1_000_001].map(number => deal(number))
  dealt = weeks.flat_map(week => week.days.flat_map(scenes => scenes))
  expect slights.all(slight => dealt.has(:slight(slight)))
  expect kindnesses.all(kindness => dealt.has(:kindness(kindness)))

  var hash = sha256.Sha256()
  hash.add(dealt.map(numbers).join("\n"))
  expect codec.hex(hash.digest()[..8]) == "f945a00a3cd49fae"
}

test parse_week {
  "1"                    => 1
  "1000001"              => 1_000_001
  "  12 "                => 12
  "\u{a0}12\u{3000}"     => 12
  "007"                  => 7
  ""                     => none
  " "                    => none
  "0"                    => none
  "1000002"              => none
  "99999999999999999999" => none
  "-5"                   => none
  "+5"                   => none
  "1.5"                  => none
  "1e3"                  => none
  "1 2"                  => none
  "1,000"                => none
  "abc"                  => none
}
