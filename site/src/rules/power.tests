import ./wiring { small_wiring }

test "pulling a strip's plug darkens the strip and what it feeds, and nothing else" {
  var plugs = List.filled(6, Plug.snug)
  pull(small_wiring(), edit plugs, 2)
  expect flow(small_wiring(), plugs) == [true, true, false, true, false, false]
}

test "a loose plug carries nothing" {
  plugs: List<Plug> = [:snug, :snug, :snug, :snug, :loose, :snug]
  expect flow(small_wiring(), plugs) == [true, true, true, true, false, true]
}
