fn check(week: Week) {
  for scenes in week.days {
    expect scenes.size == 5 and scenes.count(scene => scene is :kindness(_)) == 1
  }

  all = week.days.flat_map(scenes => scenes)
  for scene in all { expect all.count(other => other == scene) == 1 }
}

test "the first week is full, and repeats nothing" { check(deal(1)) }
test "so is any other" (number: Int) { check(deal(number)) }

expect deal(2) == deal(2) and deal(2) != deal(3)
