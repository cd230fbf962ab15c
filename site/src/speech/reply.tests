import ../rules/samples { credit_outburst }

test "a listener admits their own offenses, and names who did the rest" {
  outburst = credit_outburst(:bastien, :wednesday)
  expect points(outburst).map(point => point.text) == [
    "The tart and the glaze: I was, in a technical sense, responsible.",
    "The order? That was Odile. The window? That was Mimi. I only take credit for good things.",
  ]
  expect points(outburst).map(point => point.goodwill) == [2, -2]
}

test "an innocent listener admits nothing, and objects to the sweeping part" {
  answer = points(credit_outburst(:pim, :wednesday))
  expect answer.map(point => point.finding) == [:misaimed, :overblown]
  expect answer[1].text
    == "“You steal EVERYTHING I make!” I don’t think I’ve had time to be that bad."
}

test "only the culprits who got away with it look shifty" {
  expect asides(credit_outburst(:bastien, :wednesday))
    == ["Odile is reading a thermometer very closely.", "Mimi thinks that she heard the shop bell."]
}
