import ./planner { plan_fair }

test "each asker is beyond her own loose plug, and no other" {
  evening = each(Evening.all)
  fair = plan_fair(evening, each(1..=4))
  expect fair.errands.size == evening.errand_count
  for errand in fair.errands {
    expect fair.errands.filter(it => fair.wiring.is_beyond(errand.asker, it.loose_plug)) == [errand]
  }
}
