test "fixtures stand apart, and each strip has outlets for what's plugged into it" {
  evening = each(Evening.all)
  var rng = random.new(1), lots = Lots(ground_for(evening))
  fixtures = place_fixtures(edit rng, edit lots, evening)
  wiring = wire(edit rng, fixtures)
  expect wiring.node_count() == fixtures.size
  expect fixtures.count(fixture => fixture.role is :appliance(_)) == evening.stall_count
  for node, fixture in fixtures {
    expect fixtures.count(other => other.plot.overlaps(fixture.plot.grown(1))) == 1
    plug_count = wiring.fed_by(node).size
    expect match fixture.role {
      :the_socket => node == socket and plug_count == 1
      :strip(_) => 2 <= plug_count < strip_length
      :appliance(_) => plug_count == 0
    }
  }
}
