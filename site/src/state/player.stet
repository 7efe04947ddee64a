// Makes the player's moves, and takes the view to wherever each one leads.
import ../rules/cast { Evening }
import ../rules/fair { Call }
import ../rules/game { Move, News }
import ../rules/wiring { socket }
import ../shapes/point { middle_of }
import ../story/speech { speech_for }
import ./session { FairNumber }
import ./sound
import ./viewport

// She sees the plug go home before she's taken to see what it lit.
const pause_before_thanks = 700ms
const pause_before_finale = 1500ms

// This runs when the page opens, and when the fair is changed, even by another tab.
task arrive {
  restart on session.evening, session.number

  viewport.enter()
  return_to_place()
}

pub fn start(evening: Evening, number: FairNumber) {
  session.start(evening, number)
  viewport.enter()
}

pub fn play(move: Move) {
  had_won = session.game.is_won
  session.record(move)
  sound.announce(session.game)
  if session.game.is_won and not had_won { return viewport.stand_back(delay: pause_before_finale) }
  follow(session.game.news)
}

fn follow(news: News) {
  match news {
    :repaired(_, cause) => follow(cause)
    :picked_up(_) | :moved_along(_) => return_to_place()
    :traced(_, []) => return_to_place()
    :traced(_, _) => visit(speech_for(session.game).speaker, delay: pause_before_thanks)
    :already_traced(node) => visit(node)
    :arrived | :wrong_cord(_, _, _) | :nothing_leads_here | :pulled(_, _, _) | :pushed(_) => return
  }
}

pub fn pull_the_big_plug() {
  for plug in session.fair.wiring.fed_by(socket) { play(:touch_plug(plug)) }
  viewport.stand_back()
}

// Goes to a node, and picks up its cord if that's still to be traced.
pub fn go_to(node: Int) {
  if node == socket { visit(socket) } else { play(:pick_up(node)) }
}

// With nothing left to trace she only looks, since naming a stall's strip could give the plug away.
pub fn go_to_call(call: Call) {
  if session.game.lead_on(call) is some(node) { play(:pick_up(node)) } else { visit(call.first) }
}

pub fn return_to_place() {
  held = session.game.held else return
  viewport.go_to(session.curves[held].point_at(session.game.places[held]))
}

fn visit(node: Int, delay: Duration = 0s) {
  viewport.go_to(middle_of(session.fair.fixtures[node].plot), delay: delay)
}
