import ./samples { credit_outburst }

test "a listener owns their part of an accusation, and disowns the rest" {
  outburst = credit_outburst(:bastien, :wednesday)
  judgment = outburst.judge(outburst.accusations[0])
  expect judgment.owned.map(remark => remark.id) == [0, 3]
  expect judgment.disowned.map(remark => remark.id) == [1]
}

test "“always” is only fair to someone who did it twice" {
  for (listener, is_overblown) in [
    (Person.bastien, false),
    (Person.mimi, true),
    (Person.pim, true),
  ] {
    outburst = credit_outburst(listener, :wednesday)
    expect outburst.judge(outburst.accusations[0]).is_overblown == is_overblown
    expect not outburst.judge(outburst.accusations[1]).is_overblown
  }
}

test "the same outburst goes down differently with each listener" {
  // Odile and Mimi each own one remark of the four, Bastien two and Pim none.
  expect Person.all.map(person => credit_outburst(person, :wednesday).goodwill()) == [-3, 0, -3, -5]

  // By Sunday the second accusation is sweeping too.
  expect Person.all.map(person => credit_outburst(person, :sunday).goodwill()) == [-4, -1, -4, -6]
}
