import ../rules/kitchen { Day, Person }

test "each slight is filed under its own subject" {
  expect credit.slights.all(slight => slight.gripe.subject == :credit)
  expect bench.slights.all(slight => slight.gripe.subject == :bench)
  expect hours.slights.all(slight => slight.gripe.subject == :hours)
  expect respect.slights.all(slight => slight.gripe.subject == :respect)
}

test "no two slights could be mistaken for each other" {
  expect Set.of(slights.map(slight => slight.words.matter)).size == slights.size
  expect Set.of(slights.map(slight => slight.words.deed)).size == slights.size
  expect Set.of(slights.map(slight => slight.words.retort)).size == slights.size
}

test "a deed can be shouted at anybody, on any day" {
  for slight in slights {
    expect not Person.all.any(person => slight.words.deed.contains(person.label))
    expect not Day.all.any(day => slight.words.deed.contains(day.label))
  }
}

test "each slight has words of its own for when it's stopped" {
  var heard = Set<Text>()
  for slight in slights {
    words = slight.words
    for text in [words.setting, words.line, words.close_call, words.second_thought] {
      expect not text.is_blank() and not heard.has(text)
      heard.add(text)
    }
  }
}
