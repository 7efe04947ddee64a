// Makes a fair from its number. The same evening and number always give the same fair.
import random { Rng }
import ../rules/cast { Evening }
import ../rules/fair { Fair }
import ../rules/grid { Plot }
import ../rules/tangle { Color }
import ./cabling { Cabling, stubs_of }
import ./calls { choose_calls }
import ./crowd { gather_crowd }
import ./detours { Detour, place_covers, place_knots, place_spans, strand_over }
import ./errands { choose_errands }
import ./fixtures { NoRoom, ground_for, place_fixtures, wire }
import ./lots { Lots }

pub fn plan_fair(evening: Evening, number: Int) -> Fair {
  var rng = random.stream(number, Int(evening))
  loop {
    // An attempt that runs out of room leaves the generator further on, so the next one differs.
    return attempt_fair(edit rng, evening) catch _ { continue }
  }
}

fn attempt_fair(edit rng: Rng, evening: Evening) -> Fair {
  ground = ground_for(evening)
  var lots = Lots(ground)
  fixtures = place_fixtures(edit rng, edit lots, evening)
  wiring = wire(edit rng, fixtures)
  spans = place_spans(edit rng, edit lots, evening.stall_count / 4)
  knots = place_knots(edit rng, edit lots, evening.stall_count / 2)
  covers = place_covers(edit rng, edit lots, evening.stall_count * 3 / 2)
  detours = knots
    + spans.map(span => Detour.overhead(span))
    + List.filled_by(covers.size, cover => Detour.under(cover))

  stubs = List.filled_by(fixtures.size - 1, i => stubs_of(i + 1, wiring, fixtures))
  var cabling = Cabling(ground, fixtures, stubs, covers.map(cover => cover.1), detours)
  colors = List.filled_by(stubs.size, i => Color.all[i % evening.color_count])
  for i, color in rng.sample(colors, colors.size) { cabling.run_cord(edit rng, stubs[i], color) }

  tangle = cabling.finish(edit rng)
  strung = spans.filter(span => tangle.cords.any(cord => cord.cells.has(strand_over(span)[0])))
  if strung.is_empty() { fail NoRoom {} }

  // A row is left below each fixture, or it would hide the heads of those in front of it.
  plots = fixtures.map(it => Plot { ..it.plot, height: it.plot.height + 1 }) + tangle.covers
  occupied = plots.flat_map(plot => plot.cells()) + tangle.cords.flat_map(cord => cord.cells)
  crowd = gather_crowd(edit rng, ground, occupied)
  errands = choose_errands(edit rng, evening, wiring, fixtures)
  Fair {
    ground,
    wiring,
    fixtures,
    tangle,
    covers: covers.map(cover => cover.0),
    spans: strung,
    crowd,
    errands,
    calls: choose_calls(evening, wiring, fixtures, errands),
  }
}
