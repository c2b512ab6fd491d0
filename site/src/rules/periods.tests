import ./fixtures { march, round_on }

const known: List<Topic> = [
  Topic { id: 1, name: "Housing", first_day: march(20) },
  Topic { id: 2, name: "Buses", first_day: march(10) },
]

fn names(found: [Period]) -> Text { found.map(period => period.name).join(", ") }

test "a topic runs from its first day until the next begins, in whatever order they were added" {
  expect names([9, 10, 19, 20, 31].map(day => on(march(day), known)))
    == "Earlier, Buses, Buses, Housing, Housing"
  expect on(march(9), []) == whole_season
}

test "Earlier is offered only while it includes a round or today" {
  expect names(offered(known, [round_on(10, "Oak", :won)], march(10)))
    == "Buses, Housing, Whole season"
  expect names(offered(known, [], march(9))) == "Earlier, Buses, Housing, Whole season"
  expect names(offered(known, [round_on(9, "", :bye)], march(25)))
    == "Earlier, Buses, Housing, Whole season"
  expect offered([], [round_on(9, "Oak", :won)], march(25)).is_empty()
}

test "a day is in one period, even if a diary was edited to start two topics on it" {
  tied = known + [Topic { id: 3, name: "Water", first_day: march(10) }]
  expect names(all(tied).filter(period => period.has(march(10)))) == "Water"
}
