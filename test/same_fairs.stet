// A saved game is a list of moves, which only make sense in the fair that they were made in. This
// plans every fair, and fails if any differs from the one that players' saves were made in.
import fnv
import parallel
import ../site/src/planner/planner { plan_fair }
import ../site/src/rules/cast { Evening, fair_count }
import ../site/src/rules/fair { Fair }
import ../site/src/rules/grid { Plot }

// These go with the storage key "game", in site/src/state/session.stet. Change both or neither.
table recorded(evening: Evening) -> u64 {
  :friday   => 12579954324361284330
  :saturday => 16602163451001515398
  :sunday   => 12458391540324523868
}

fn written(plot: Plot) -> Text { "{plot.x},{plot.y},{plot.width},{plot.height}" }

// All that bears on the puzzle. The crowd is only scenery, so it's left out.
fn description(fair: Fair) -> Text {
  var words = List<Text>()
  for node, fixture in fair.fixtures {
    role = match fixture.role {
      :the_socket => "socket"
      :strip(letter) => "strip {letter}"
      :appliance(appliance) => "stall {appliance.name}"
    }

    words.push("{role} at {written(fixture.plot)} in {fair.wiring.feeders[node]}")
  }

  for cord in fair.tangle.cords {
    words.push(cord.color.name)
    for cell in cord.cells { words.push("{cell.x},{cell.y}") }
  }

  for cover in fair.tangle.covers { words.push("cover {written(cover)}") }
  for span in fair.spans { words.push("span {written(span)}") }
  for errand in fair.errands { words.push("errand {errand.asker} {errand.loose_plug}") }
  words.join(" ")
}

fn fingerprint(evening: Evening) -> u64 {
  streets = List.filled_by(fair_count, i => i + 1)
  fnv.hash_64(parallel.map(streets, street => description(plan_fair(evening, street))).join("\n"))
}

fn main() -> u8 {
  var has_changed = false
  for evening in Evening.all {
    found = fingerprint(evening)
    if found != recorded(evening) {
      Log.line("The fairs for {evening.name} have changed. Their fingerprint is now {found}.")
      has_changed = true
    }
  }

  if not has_changed { return 0 }
  Log.line("That would garble saved games. Undo it, or save under a new key and record these.")
  1
}
