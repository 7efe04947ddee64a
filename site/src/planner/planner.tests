test "a number always gives the same fair, and another number gives another" {
  expect plan_fair(:friday, 7) == plan_fair(:friday, 7)
  expect plan_fair(:friday, 7).fixtures != plan_fair(:friday, 8).fixtures
}

test "a cord touches a stall, a strip or the socket only at its ends" {
  fair = plan_fair(each(Evening.all), each(1..=4))
  for cord in fair.tangle.cords {
    expect cord.cells.count(cell => fair.fixtures.any(fixture => fixture.plot.has(cell))) == 2
  }
}

test "every fair has cords that go up poles and under things, in the evening's colors" {
  evening = each(Evening.all)
  fair = plan_fair(evening, each(1..=4))
  cords = fair.tangle.cords
  expect fair.spans.size >= 1
  expect cords.count(cord => fair.tangle.covers.any(cover => cord.is_under(cover))) > cords.size / 2
  expect Set.of(cords.map(cord => cord.color)).size == evening.color_count
}

test "there's a crowd, and nobody in it stands on a cord" {
  fair = plan_fair(each(Evening.all), 1)
  corded = Set.of(fair.tangle.cords.flat_map(cord => cord.cells))
  expect fair.crowd.people.size > 50
  expect fair.crowd.people.all(feet => not corded.has(feet) and not corded.has(feet.toward(:north)))
}
