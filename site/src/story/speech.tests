import random
import ../planner/planner { plan_fair, streets_tried }
import ../rules/cast { Evening }
import ../rules/fair { carousel, lemonade, popcorn, strip_a, strip_b }
import ../rules/game { after, careless_move, on_call, tracing }

fn said(moves: [Move]) -> Text { said_in(after(moves)) }

fn said_in(game: Game) -> Text {
  speech = speech_for(game)
  "{speakers_of(game.fair, speech)}: {speech.words}"
}

test "an asker names her cord's color, and thanks whoever finds its plug" {
  expect said([:pick_up(popcorn)])
    == "Mabel: My popcorn machine is dead. Not a single pop! Which plug is mine? It's the orange cord."
  expect said(tracing([popcorn])) == "Mabel: That plug had worked loose. {thanks(:popcorn)}"
}

test "a strip is called dead only if it is" {
  expect said(tracing([carousel]))
    == "Otto: That's the plug, in strip B. But the whole strip is dead! Follow its own white cord."
  expect said(tracing([carousel, strip_b, lemonade]))
    == "Kit: That's the plug, in strip B. Now follow the blue cord from strip A."
}

test "nobody gives thanks while a pulled plug keeps her dark" {
  expect said([Move.touch_plug(strip_a)] + tracing([popcorn]))
    == "Mabel: That's the plug, in strip A. But a plug that you pulled is still out."
}

test "a blackout names just what went dark" {
  mended = tracing([popcorn, carousel, strip_b])
  expect said(mended + [:touch_plug(strip_b)])
    == "Otto: You've put out the carousel and the lemon squeezer!"
  expect said(mended + [:touch_plug(strip_a)]) == "Mabel: You've put out the whole fair!"
  expect said([:pick_up(popcorn), :touch_plug(carousel)])
    == "Hattie: Wrong plug! It's out, but everything beyond it was dark already."
}

test "another cord of the same color is called a different cord" {
  expect said([:pick_up(lemonade), :feel(strip_b, 1)])
    == "Kit: That one is white too, but it's a different cord. That cost you a hint."
}

test "in every fair, a click on a cord costs a hint just when its answer rules that cord out" {
  set_time_limit(5m)
  number = each(1..=streets_tried)
  var rng = random.new(number), game = Game(Frozen.of(plan_fair(each(Evening.all), number)))
  for _ in 0..300 {
    game.play(careless_move(edit rng, game))
    (before, felt) = (copy game, 1 + rng.below(game.fair.tangle.cords.size))
    game.play(:feel(felt, rng.below(200)))
    words = speech_for(game).words
    is_hint = words.contains("but it's a different cord")
      and not before.is_traced[felt]
      and not before.is_won
    expect game.hints == before.hints + if is_hint { 1 } else { 0 }
    expect words.contains("hint") == is_hint and game.wrong_plugs == before.wrong_plugs
  }
}

test "the next job takes up an errand where it was left, and then the socket" {
  expect next_job(after(tracing([carousel, popcorn]))) == ("Help Otto", :pick_up(strip_b))
  expect next_job(after(tracing([popcorn, carousel, strip_b])))
    == ("Find the socket", :pick_up(strip_a))
  expect next_job(after(tracing([popcorn, carousel, strip_b, strip_a]))) is none
}

test "a traced cord is recognized, and any other could be anybody's" {
  expect said(tracing([popcorn]) + [:feel(popcorn, 9)])
    == "Hattie: You've traced the popcorn machine already. It's plugged into strip A."
  expect said([:feel(popcorn, 9)]).starts_with("Hattie: That could be anybody's.")
}

test "a wrong plug on a call is told which machines it misses, or that it feeds too much" {
  (plug, reason) = each(
    (carousel, "It doesn't feed the lemon squeezer."),
    (lemonade, "It doesn't feed the carousel."),
    (popcorn, "It doesn't feed the carousel or the lemon squeezer."),
    (strip_a, "It cuts off both, but it feeds more stalls than it needs to."),
  )
  expect said_in(on_call([:touch_plug(plug)])) == "Hattie: Wrong plug! {reason}"
}

test "the right plug is told what's still missing, and then both keepers thank her" {
  expect said_in(on_call([:touch_plug(strip_b)]))
    == "Hattie: I can't go by a guess. Please finish tracing both machines to the socket."
  pulls = tracing([lemonade]) + [:touch_plug(strip_a), :touch_plug(strip_b)]
  expect said_in(on_call(pulls)) == "Hattie: That cuts off both, but another plug is still out."
  expect said_in(on_call(pulls + [:touch_plug(strip_a)]))
    == "Otto and Kit: That's the plug! We've mended the carousel and the lemon squeezer. Thank you from us both!"
}

test "the keepers are glad of a repair though it leaves them dark, and thank her just once" {
  repair = tracing([lemonade]) + [:touch_plug(strip_b)]
  expect speech_for(on_call(repair)).is_glad_anyway

  // A tug with no cord in hand does nothing.
  expect said_in(on_call(repair + [:tug]))
    == "Otto: You've put out the carousel and the lemon squeezer!"
  expect not speech_for(on_call(repair + [:tug])).is_glad_anyway
}

test "the keeper of a sparking machine doesn't say that it's working" {
  expect said_in(on_call([:pick_up(lemonade)]))
    == "Kit: It's spitting sparks! Which plug is mine? It's the white cord."
}
