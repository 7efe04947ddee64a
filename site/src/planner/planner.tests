import ../rules/wiring { socket }

// slow/every_fair.sh raises this to try them all.
pub const streets_tried = 5

test "a number always gives the same fair, and another number gives another" {
  expect plan_fair(:friday, 7) == plan_fair(:friday, 7)
  expect plan_fair(:friday, 7).fixtures != plan_fair(:friday, 8).fixtures
}

test "in every fair, a cord touches a stall, a strip or the socket only at its ends" {
  set_time_limit(5m)
  fair = plan_fair(each(Evening.all), each(1..=streets_tried))
  for cord in fair.tangle.cords {
    expect cord.cells.count(cell => fair.fixtures.any(fixture => fixture.plot.has(cell))) == 2
  }
}

test "in every fair, there's one socket and one of each stall, and nothing is plugged into a stall" {
  set_time_limit(5m)
  evening = each(Evening.all)
  fair = plan_fair(evening, each(1..=streets_tried))
  expect fair.appliances().size == evening.stall_count
  for node, fixture in fair.fixtures {
    expect fair.fixtures.count(other => other.role == fixture.role) == 1
    expect fair.fixtures.count(other => other.plot.overlaps(fixture.plot.grown(1))) == 1
    expect (fixture.role == :the_socket) == (node == socket)
    plug_count = fair.wiring.fed_by(node).size
    expect match fixture.role {
      :the_socket => plug_count == 1
      :strip(_) => plug_count >= 2
      :appliance(_) => plug_count == 0
    }
  }
}

// A plug is drawn upright over its cord's last two cells, and lies in the outer one when pulled.
test "in every fair, each plug stands straight in an outlet, clear of covers and of other cords" {
  set_time_limit(5m)
  fair = plan_fair(each(Evening.all), each(1..=streets_tried))
  for node in 1..fair.fixtures.size {
    (outlet, feeder) = (fair.plug_cell(node), fair.fixtures[fair.wiring.feeders[node]])

    // A strip's first cell is its label.
    expect feeder.role == :the_socket or outlet.x > feeder.plot.x
    tail = fair.cord(node).cells[fair.last_step(node) - 2..]
    for cell in tail {
      expect cell.x == outlet.x and not fair.tangle.covers.any(cover => cover.has(cell))
      expect fair.tangle.cords.count(cord => cord.cells.has(cell)) == 1
    }

    // The cord may curl over itself just before its plug, but not on it.
    for cell in tail[1..] {
      expect fair.cord(node).cells.count(other => other == cell) == 1
    }
  }
}

// Two covers that touched would be one object to the player, and could hide two cords of one color.
test "in every fair, each cover stands apart from the others, and from all that has a cord" {
  set_time_limit(5m)
  fair = plan_fair(each(Evening.all), each(1..=streets_tried))
  plots = fair.tangle.covers + fair.spans + fair.fixtures.map(fixture => fixture.plot)
  expect fair.covers.size == fair.tangle.covers.size
  for i, cover in fair.tangle.covers {
    expect plots.count(other => other.overlaps(cover.grown(1))) == 1
    expect (cover.width, cover.height) == (fair.covers[i].width, fair.covers[i].height)
  }
}

test "in every fair, cords go up poles and under things, in the evening's colors" {
  set_time_limit(5m)
  evening = each(Evening.all)
  fair = plan_fair(evening, each(1..=streets_tried))
  cords = fair.tangle.cords
  expect fair.spans.size >= 1
  expect cords.count(cord => fair.tangle.covers.any(cover => cord.is_under(cover))) > cords.size / 2
  expect Set.of(cords.map(cord => cord.color)).size == evening.color_count
}

test "there's a crowd, and nobody in it stands on a cord" {
  fair = plan_fair(each(Evening.all), 1)
  corded = Set.of(fair.tangle.cords.flat_map(cord => cord.cells))
  expect fair.crowd.people.size > 50
  expect fair.crowd.people.all(feet => not corded.has(feet) and not corded.has(feet.toward(:north)))
}
