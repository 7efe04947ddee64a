import ./planner { plan_fair, streets_tried }

test "in every fair, each asker is beyond her own loose plug, and no other" {
  set_time_limit(5m)
  evening = each(Evening.all)
  fair = plan_fair(evening, each(1..=streets_tried))
  expect fair.errands.size == evening.errand_count
  for errand in fair.errands {
    expect fair.errands.filter(it => fair.wiring.is_beyond(errand.asker, it.loose_plug)) == [errand]
  }
}
