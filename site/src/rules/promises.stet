// What the game promises over several moves. The page runs none of this: it's here to be proved.
import ./fair { Errand }
import ./game { Game, Move }
import ./wiring { path, socket }

// Touching a pulled plug again undoes the pull. So does "Plug back in", if no other plug was out.
pub fn plugging_back_undoes_a_pull(before: Game, plug: Int, pushes_all: Bool) -> Bool {
  require before.fair.wiring.has_cord(plug) and before.held != plug
  require if pushes_all { not before.plugs.has(:out) } else { before.plugs[plug] != :out }
  claim result

  var game = copy before
  game.play(:touch_plug(plug))
  game.play(if pushes_all { :push_all_back } else { :touch_plug(plug) })

  // The same plugs are out and the same cords are traced, and those settle which plugs are loose.
  prove every node in 0..game.plugs.size { game.is_traced[node] == before.is_traced[node] }
  prove every node in 1..game.plugs.size { game.plugs[node] == before.plugs[node] }
  prove game.plugs == before.plugs
  game.plugs == before.plugs and game.power() == before.power() and game.held == before.held
}

// Something is lit exactly if each plug on its path is in, and each that was loose has been traced.
pub proof fn lights_follow_the_plugs(game: Game, node: Int) {
  require game.fair.wiring.has_node(node)
  claim game.power()[node] == every plug in path(game.fair.wiring, node) {
    plug == socket
      or (game.plugs[plug] != :out
        and (game.is_traced[plug] or game.fair.errands.all(it => it.loose_plug != plug)))
  }
}

// What would spoil an errand: its stall lighting up by luck, as she pulls and pushes plugs.
pub proof fn only_tracing_mends(game: Game, errand: Errand, node: Int) {
  require game.fair.errands.has(errand) and game.fair.wiring.has_cord(errand.loose_plug)
  require game.fair.wiring.has_node(node) and game.fair.wiring.is_beyond(node, errand.loose_plug)
  claim if game.power()[node] { game.is_traced[errand.loose_plug] }
}

// Whatever she has done, following the leads, pulling each call's right plug and plugging back in
// wins, lights the whole fair, and costs her nothing more.
pub fn she_can_always_win(before: Game) -> Bool {
  claim result
  claim terminates

  var game = copy before
  follow_leads(edit game)
  game.play(:push_all_back)
  while game.open_call is some(call) {
    decreases game.fair.calls.size - game.calls_done
    invariant game.hints == before.hints and game.wrong_plugs == before.wrong_plugs
    invariant game.are_errands_and_socket_done() and not game.plugs.has(:out)
    invariant game.is_won or game.open_call is not none

    follow_leads(edit game)
    prove game.fair.is_on_call(call.right_plug, call) and game.is_traced[call.right_plug]
    game.play(:touch_plug(call.right_plug))
    prove game.news is :repaired(_, _)
    prove game.are_errands_and_socket_done()
    game.play(:push_all_back)
  }

  prove every errand in game.fair.errands { game.is_traced[errand.loose_plug] }
  prove every node in 1..game.plugs.size { game.plugs[node] == :snug }
  game.is_won
    and not game.power().has(false)
    and (game.hints, game.wrong_plugs) == (before.hints, before.wrong_plugs)
}

fn follow_leads(edit game: Game) {
  claim terminates
  claim game.lead() is none and is_no_worse(old game, game)

  while game.lead() is some(node) {
    decreases game.is_traced.count(it => not it)
    invariant is_no_worse(old game, game)

    spec before = game.is_traced
    game.play(:pick_up(node))
    game.play(:touch_plug(node))
    prove not before[node] and game.is_traced == before[..node] + [true] + before[node + 1..]
  }
}

// Tracing costs nothing and pulls nothing, so if no plug was out, an open call stays open.
spec fn is_no_worse(before: Game, now: Game) -> Bool {
  identical(now.fair, before.fair)
    and now.hints == before.hints
    and now.wrong_plugs == before.wrong_plugs
    and if before.open_call is not none and not before.plugs.has(:out) {
      now.open_call == before.open_call
        and now.calls_done == before.calls_done
        and not now.plugs.has(:out)
    }
}

// No errand is done by luck, and none asks for more than the cords from its asker to its plug.
pub proof fn errands_take_tracing(game: Game, errand: Errand) {
  require game.fair.errands.has(errand)
  claim game.is_done(errand) == every node in 0..game.is_traced.size {
    if game.fair.is_on_errand(node, errand) { game.is_traced[node] }
  }
}

pub proof fn the_jobs_are_the_errands_the_socket_and_the_calls(game: Game) {
  spec has_found_socket = any node in 1..game.is_traced.size {
    game.is_traced[node] and game.fair.wiring.feeders[node] == socket
  }

  claim game.are_errands_and_socket_done()
    == (has_found_socket and game.fair.errands.all(it => game.is_done(it)))
  claim game.are_jobs_done()
    == (game.are_errands_and_socket_done() and game.calls_done == game.fair.calls.size)
}

// What would make a win hollow: being told that the fair is saved with a job undone or a stall
// dark.
pub fn she_wins_with_the_lights_on(before: Game, move: Move) -> Bool {
  require not before.is_won
  claim result

  var game = copy before
  game.play(move)

  // Each loose plug belongs to an errand, so once they're done, every plug that's in is snug.
  prove if game.is_won {
    every errand in game.fair.errands { game.is_traced[errand.loose_plug] }
  }

  prove if game.is_won {
    every node in 1..game.plugs.size { game.plugs[node] == :snug }
  }

  not game.is_won or (game.are_jobs_done() and not game.power().has(false))
}

// What would rob her: a job coming undone, or the win or a star being lost, as she plays on.
pub fn progress_is_kept(before: Game, move: Move) -> Bool {
  claim result

  var game = copy before
  game.play(move)
  before.fair.errands.all(errand => game.is_done(errand) or not before.is_done(errand))
    and game.calls_done >= before.calls_done
    and (not before.is_won or (game.is_won and game.stars() == before.stars()))
}

// What would skip the game: trying each cord that could be hers, and keeping all three stars.
pub fn guessing_costs_a_star(before: Game, guess: Int, step: Int) -> Bool {
  require before.stars() == 3 and not before.is_won
  require before.fair.wiring.has_cord(guess) and not before.is_traced[guess]
  require before.held is some(held)
    and held != guess
    and before.fair.cord(held).color == before.fair.cord(guess).color
  claim result

  var game = copy before
  game.play(:feel(guess, step))
  game.stars() < 3
}

// What would make a repair hollow: a call being ticked with a machine still live, or with a cord
// that she never followed, or while more is cut off than its own plug feeds.
pub fn no_call_is_done_by_luck(before: Game, move: Move) -> Bool {
  claim result

  var game = copy before
  game.play(move)
  if game.calls_done == before.calls_done { return true }
  call = before.open_call else return false
  game.calls_done == before.calls_done + 1
    and not game.power()[call.first]
    and not game.power()[call.second]
    and game.first_untraced(call.first) == socket
    and game.first_untraced(call.second) == socket
    and every node in 1..game.plugs.size { game.plugs[node] != :out or node == call.right_plug }
}

// What would skip a call: trying each plug in turn, and keeping all three stars.
pub fn trying_plugs_costs_a_star(before: Game, plug: Int) -> Bool {
  require before.stars() == 3 and before.open_call is some(call) and plug != call.right_plug
  require before.fair.wiring.has_cord(plug) and before.held != plug and before.plugs[plug] != :out
  claim result

  var game = copy before
  game.play(:touch_plug(plug))
  game.stars() < 3 and game.calls_done == before.calls_done
}

// What would punish care: being charged for marking her place on her own cord.
pub fn marking_is_free(before: Game, node: Int, step: Int) -> Bool {
  require before.held == node
  claim result

  var game = copy before
  game.play(:feel(node, step))
  game.hints == before.hints and game.wrong_plugs == before.wrong_plugs and game.held == node
}
