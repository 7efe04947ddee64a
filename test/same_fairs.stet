// A saved game is a list of moves, which only make sense in the fair that they were made in. This
// plans every fair, and fails if any differs from the one that players' saves were made in.
import fnv
import parallel
import ../site/src/planner/planner { plan_fair }
import ../site/src/rules/cast { Evening, fair_count }
import ../site/src/rules/fair { Fair }
import ../site/src/rules/grid { Plot }

// These go with the storage key "game", in site/src/state/session.stet. Change both or neither.
// The first is of the streets, and the second of their repair calls, which came later.
table recorded(evening: Evening) -> (u64, u64) {
  :friday   => (12579954324361284330, 2416132442683035968)
  :saturday => (16602163451001515398, 9657545701250552915)
  :sunday   => (12458391540324523868, 16018463342775990466)
}

fn written(plot: Plot) -> Text { "{plot.x},{plot.y},{plot.width},{plot.height}" }

// All that bears on the puzzle. The crowd is only scenery, so it's left out.
fn description(fair: Fair) -> Text {
  var words = List<Text>()
  for node, fixture in fair.fixtures {
    role = match fixture.role {
      :the_socket => "socket"
      :strip(letter) => "strip {letter}"
      :appliance(appliance) => "stall {appliance.name}"
    }

    words.push("{role} at {written(fixture.plot)} in {fair.wiring.feeders[node]}")
  }

  for cord in fair.tangle.cords {
    words.push(cord.color.name)
    for cell in cord.cells { words.push("{cell.x},{cell.y}") }
  }

  for cover in fair.tangle.covers { words.push("cover {written(cover)}") }
  for span in fair.spans { words.push("span {written(span)}") }
  for errand in fair.errands { words.push("errand {errand.asker} {errand.loose_plug}") }
  words.join(" ")
}

fn calls_in(fair: Fair) -> Text {
  fair.calls.map(call => "{call.first} {call.second} {call.right_plug}").join(", ")
}

fn fingerprints(evening: Evening) -> (u64, u64) {
  texts = parallel.map(List.filled_by(fair_count, i => i + 1), street => {
    fair = plan_fair(evening, street)
    (description(fair), calls_in(fair))
  })

  (fnv.hash_64(texts.map(it => it.0).join("\n")), fnv.hash_64(texts.map(it => it.1).join("\n")))
}

fn main() -> u8 {
  var has_changed = false
  for evening in Evening.all {
    found = fingerprints(evening)
    if found != recorded(evening) {
      Log.line("The fairs for {evening.name} have changed, and now give ({found.0}, {found.1}).")
      has_changed = true
    }
  }

  if not has_changed { return 0 }
  Log.line("That would garble saved games. Undo it, or save under a new key and record these.")
  1
}
