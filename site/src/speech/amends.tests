fn plea_for(wounds: List<Wound>) -> Text { plea(Apology { day: :sunday, person: :pim, wounds }) }

test "an apology names each wound in order, and tells two on one day apart" {
  expect plea_for([
    :outburst(:hours, :monday), :outburst(:bench, :friday), :outburst(:bench, :friday),
  ])
    == "Pim, I’m sorry for Monday’s outburst about Hours, for Friday’s outburst about Bench and for Friday’s second outburst about Bench."
}
