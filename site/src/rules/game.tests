import random { Rng }
import ../planner/planner { plan_fair, streets_tried }
import ./cast { Evening }
import ./fair { carousel, lemonade, popcorn, small_fair, strip_a, strip_b }

pub fn after(moves: [Move]) -> Game { Game.replay(Frozen.of(small_fair()), moves) }

pub fn tracing(nodes: [Int]) -> List<Move> {
  nodes.flat_map(node => [Move.pick_up(node), Move.touch_plug(node)])
}

// A move by a careless player, who finds the right plug often enough to get somewhere.
pub fn careless_move(edit rng: Rng, game: Game) -> Move {
  node = rng.below(game.plugs.size)
  match rng.below(10) {
    0..=2 => :pick_up(node)
    3..=5 => :touch_plug(game.held else node)
    6 => :touch_plug(node)
    7 => :feel(game.held else node, rng.below(200))
    8 => :tug
    else => :push_all_back
  }
}

// Takes the next call, traces what it needs and pulls its plug, which she leaves out.
fn answer_call(edit game: Game) {
  game.play(:push_all_back)
  (call, done_before) = (game.fair.calls[game.calls_done], game.calls_done)
  while game.lead() is some(lead) {
    for move in tracing([lead]) { game.play(move) }
  }

  expect game.open_call == call
  game.play(:touch_plug(call.right_plug))
  expect game.news is :repaired(done, :pulled(_, _, false)) and done == call
  expect game.calls_done == done_before + 1
  expect game.is_waiting_for_lights() and not game.is_won
}

test "at first, everything beyond a loose plug is dark" {
  expect after([]).power() == [true, true, false, false, false, false]
}

test "finding a loose plug lights its appliance, and ends the errand" {
  game = after(tracing([popcorn]))
  expect game.news == :traced(popcorn, [popcorn]) and game.held is none
  expect game.open_errands().map(errand => errand.asker) == [carousel]
}

test "a cord that ends at a dead strip leads on to that strip's cord" {
  var game = after(tracing([carousel]))
  expect game.held == strip_b and game.open_errands().size == 2
  game.play(:touch_plug(strip_b))
  expect game.news == :traced(strip_b, [carousel, lemonade]) and game.open_errands().size == 1
}

test "an asker who is lit by a neighbor's cord still wants her own traced" {
  expect after(tracing([lemonade, strip_b])).open_errands().size == 2
  expect after(tracing([lemonade, strip_b, carousel])).open_errands().size == 1
}

test "a wrong plug is pulled and counted, and she keeps hold of her cord" {
  var game = after(tracing([popcorn]) + [:pick_up(carousel), :touch_plug(strip_a)])
  expect game.news == :pulled(strip_a, [popcorn], true) and game.held == carousel
  game.play(:touch_plug(strip_a))
  expect game.news == :pushed([popcorn]) and game.wrong_plugs == 1
}

test "pulling a plug is no mistake if it's traced, or if she holds no cord" {
  expect after(tracing([popcorn]) + [:pick_up(carousel), :touch_plug(popcorn)]).wrong_plugs == 0
  expect after([:touch_plug(strip_a)]).wrong_plugs == 0
}

test "pushing plugs back mends only those that she has traced" {
  game = after(tracing([popcorn]) + [:touch_plug(popcorn), :touch_plug(strip_b), :push_all_back])
  expect game.power() == [true, true, false, true, false, false] and game.pulled_plugs() == []
}

test "a strip's cord can't be picked up until a traced cord leads to it" {
  expect after([:pick_up(strip_a)]).held is none
  expect after(tracing([popcorn]) + [:pick_up(strip_a)]).held == strip_a
}

test "tugs stop at the plug, and one that shows nothing isn't counted" {
  expect after([:pick_up(popcorn), :tug]).places[popcorn] == 12
  game = after([:tug, :pick_up(popcorn), :tug, :tug, :tug])
  expect game.places[popcorn] == 20 and game.hints == 2 and not game.is_traced[popcorn]
}

test "she keeps her place on a cord while she touches or follows another" {
  game = after([:pick_up(popcorn), :feel(popcorn, 7), :feel(lemonade, 2), :pick_up(carousel)])
  expect game.places == [0, 0, 0, 7, 0, 0]
}

test "winning takes both the errands and the socket" {
  expect not after(tracing([popcorn, strip_a])).is_won
  expect not after(tracing([popcorn, carousel, strip_b])).is_won
  expect after(tracing([popcorn, carousel, strip_b, strip_a])).is_won
}

test "the win waits for the last plug that's out, whichever move puts it in" {
  dark = after([Move.touch_plug(lemonade)] + tracing([popcorn, carousel, strip_b, strip_a]))
  expect dark.is_waiting_for_lights() and not dark.is_won
  endings: List<List<Move>> = [
    [:push_all_back],
    [:touch_plug(lemonade)],
    [:pick_up(lemonade), :touch_plug(lemonade)],
    [:touch_plug(strip_a), :touch_plug(lemonade), :touch_plug(strip_a)],
  ]
  var game = copy dark
  for move in endings[each(0..endings.size)] {
    expect not game.is_won
    game.play(move)
  }

  game.play(:touch_plug(strip_a))
  expect game.is_won and not game.is_waiting_for_lights()
}

test "after any moves, following the leads wins and lights everything" (
  moves: List<Move>,
  touches: List<(Bool, u8)>,
) {
  var game = after(moves)
  for (is_plug, number) in touches {
    game.play(if is_plug { :touch_plug(number % 6) } else { :pick_up(number % 6) })
  }

  for _ in 0..5 {
    lead = if game.open_errands().first() is some(errand) {
      game.first_untraced(errand.asker)
    } else {
      game.lead_to_socket() else break
    }

    for move in tracing([lead]) { game.play(move) }
  }

  game.play(:push_all_back)
  expect game.is_won and not game.power().has(false)
}

test "in every fair, the notebook's jobs can be done in any order, after any careless start" {
  set_time_limit(5m)
  number = each(1..=streets_tried)
  var rng = random.new(number), game = Game(Frozen.of(plan_fair(each(Evening.all), number)))
  expect game.open_errands() == game.fair.errands and not game.is_won
  for _ in 0..rng.below(40) { game.play(careless_move(edit rng, game)) }
  while not game.are_jobs_done() {
    var leads = game.open_errands().map(errand => game.first_untraced(errand.asker))
    if game.lead_to_socket() is some(lead) { leads.push(lead) }
    if leads.is_empty() {
      answer_call(edit game)
      continue
    }

    traced_before = game.traced_count()
    for move in tracing(rng.sample(leads, 1)) { game.play(move) }
    expect game.traced_count() == traced_before + 1
  }

  expect game.is_won == game.pulled_plugs().is_empty()
  game.play(:push_all_back)
  expect game.is_won and not game.power().has(false)
}

test "in every fair, the leads and the right plugs win three stars" {
  set_time_limit(5m)
  var game = Game(Frozen.of(plan_fair(each(Evening.all), each(1..=streets_tried))))
  while game.open_call is none and game.lead() is some(lead) {
    for move in tracing([lead]) { game.play(move) }
  }

  while not game.are_jobs_done() { answer_call(edit game) }
  game.play(:push_all_back)
  expect game.is_won and game.stars() == 3 and not game.power().has(false)
}

// The carousel and the lemon squeezer meet at strip B. Only the lemon squeezer's cord is untraced.
pub fn on_call(moves: [Move]) -> Game {
  call = Call { first: carousel, second: lemonade, right_plug: strip_b }
  fair = Frozen.of(Fair { ..small_fair(), calls: [call] })
  Game.replay(fair, tracing([popcorn, carousel, strip_b, strip_a]) + moves)
}

test "a call takes both the tracing and the right plug alone, whichever comes last" {
  (trace, pull_b, pull_a) =
    (tracing([lemonade]), Move.touch_plug(strip_b), Move.touch_plug(strip_a))
  ways: List<List<Move>> = [
    trace + [pull_b],
    [pull_b] + trace,
    trace + [pull_a, pull_b, pull_a],
    [Move.touch_plug(lemonade), pull_b] + trace,
  ]
  moves = ways[each(0..ways.size)]
  for count in 0..moves.size { expect on_call(moves[..count]).open_call is not none }
  expect on_call(moves).calls_done == 1 and not on_call(moves).is_won
  expect on_call(moves + [pull_b]).is_won
}

test "during a call, each pull of another plug is one wrong plug, traced or not, whatever she holds" {
  holding: List<Move> = if each(false, true) { [:pick_up(lemonade)] } else { [] }
  touch = Move.touch_plug(each(strip_a, popcorn, carousel))
  expect on_call(holding + [touch, touch]).wrong_plugs == 1
  expect on_call(holding + [touch, touch, touch]).wrong_plugs == 2
  expect on_call([:touch_plug(lemonade)]).wrong_plugs == 1
  expect on_call(holding + [:touch_plug(strip_b)]).wrong_plugs == 0
  expect on_call(tracing([lemonade]) + [:touch_plug(strip_b), touch]).wrong_plugs == 0
}

test "feeling another untraced cord of her color is a hint each time" {
  guess: List<Move> = [:pick_up(lemonade), :feel(strip_b, 1)]
  expect after(guess + guess).hints == 2
  expect after([:feel(strip_b, 1), :pick_up(popcorn), :feel(strip_b, 1)]).hints == 0
  expect after(tracing([carousel, strip_b]) + guess).hints == 0
}

test "hints and wrong plugs cost stars, but not after she has won" {
  wrong: List<Move> = [:pick_up(lemonade), :touch_plug(carousel), :push_all_back]
  expect after([]).stars() == 3 and after(wrong + wrong).stars() == 2
  expect after(wrong + wrong + [:tug]).stars() == 1
  expect after(tracing([popcorn, carousel, strip_b, strip_a]) + [:pick_up(lemonade), :tug]).stars()
    == 3
}
