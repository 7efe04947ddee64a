// slow/every_fair.sh raises this to try them all.
pub const streets_tried = 5

test "a number always gives the same fair, and another number gives another" {
  expect plan_fair(:friday, 7) == plan_fair(:friday, 7)
  expect plan_fair(:friday, 7).fixtures != plan_fair(:friday, 8).fixtures
}

test "in every fair, a cord touches a stall, a strip or the socket only at its ends" {
  set_time_limit(5m)
  fair = plan_fair(each(Evening.all), each(1..=streets_tried))
  for cord in fair.tangle.cords {
    expect cord.cells.count(cell => fair.fixtures.any(fixture => fixture.plot.has(cell))) == 2
  }
}

test "in every fair, cords go up poles and under things, in the evening's colors" {
  set_time_limit(5m)
  evening = each(Evening.all)
  fair = plan_fair(evening, each(1..=streets_tried))
  cords = fair.tangle.cords
  expect fair.spans.size >= 1
  expect cords.count(cord => fair.tangle.covers.any(cover => cord.is_under(cover))) > cords.size / 2
  expect Set.of(cords.map(cord => cord.color)).size == evening.color_count
}

test "there's a crowd, and nobody in it stands on a cord" {
  fair = plan_fair(each(Evening.all), 1)
  corded = Set.of(fair.tangle.cords.flat_map(cord => cord.cells))
  expect fair.crowd.people.size > 50
  expect fair.crowd.people.all(feet => not corded.has(feet) and not corded.has(feet.toward(:north)))
}
