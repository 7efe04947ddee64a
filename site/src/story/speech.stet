// Puts the news of each move into someone's mouth.
import ../rules/fair { Call, Fair }
import ../rules/game { Game, Move }
import ../rules/wiring { socket }
import ./lines { plea, thanks }

const organizer = "Hattie"

// The speaker is a node's keeper. The organizer keeps the strips and the socket. A second keeper
// may join in. A keeper looks glum while her stall is dark, unless she's glad anyway.
pub data Speech {
  speaker: Int = socket,
  second: Int? = none,
  is_glad_anyway: Bool = false,
  words: Text,
}

pub fn speech_for(game: Game) -> Speech {
  fair = game.fair
  match game.news {
    :arrived => Speech {
      words: "The whole fair runs from one socket, and nobody remembers where it is. "
        + "Now stalls are going dark. Would you follow a few cords for us?",
    }
    :picked_up(node) => on_picking_up(game, node)
    :moved_along(node) => Speech {
      speaker: patron(game, node),
      words: if game.is_at_plug() {
        "That's the end of it. Try the plug!"
      } else {
        "That's the one, as far as the ring. Keep going!"
      },
    }
    :wrong_cord(held, felt, is_hint) => Speech {
      speaker: patron(game, held),
      words: if color_of(fair, held) == color_of(fair, felt) {
        "That one is {color_of(fair, felt)} too, but it's a different cord."
          + (if is_hint { " That cost you a hint." } else { "" })
      } else {
        "That one is {color_of(fair, felt)}. You're following the {color_of(fair, held)} one."
      },
    }
    :nothing_leads_here => Speech {
      words: "That could be anybody's. Start from a stall, and follow its cord.",
    }
    :already_traced(node) => Speech {
      words: "You've traced {name_of(fair, node)} already. It's plugged into {feeder_of(fair, node)}.",
    }
    :traced(node, lit) => on_tracing(game, node, lit)
    :pulled(plug, darkened, is_mistake) => on_pulling(game, plug, darkened, is_mistake)
    :pushed([]) => Speech { words: "It's back as you found it." }
    :pushed(lit) => Speech {
      speaker: lit[0],
      words: "Phew. That brought back {list_of(fair, lit)}.",
    }
    :repaired(call, _) => Speech {
      speaker: call.first,
      second: call.second,
      is_glad_anyway: true,
      words: "That's the plug! We've mended {machines_of(fair, call)}. Thank you from us both!",
    }
  }
}

// Who cares most about this cord: someone who's waiting on it, or else its owner.
fn patron(game: Game, node: Int) -> Int {
  game.open_errands().first_where(it => game.fair.is_on_errand(node, it))?.asker else node
}

fn on_picking_up(game: Game, node: Int) -> Speech {
  color = color_of(game.fair, node)
  words = match game.fair.appliance(node) {
    none => "Where does {name_of(game.fair, node)} get its power? Follow the {color} cord from its left end."
    some(appliance) if not game.power()[node] =>
      "{plea(appliance)} Which plug is mine? It's the {color} cord."
    some(_) if game.is_called(node) =>
      "It's spitting sparks! Which plug is mine? It's the {color} cord."
    some(_) => "It's working now, but I'd love to know which plug is mine. It's the {color} cord."
  }

  Speech { speaker: patron(game, node), words }
}

fn on_tracing(game: Game, node: Int, lit: [Int]) -> Speech {
  fair = game.fair
  feeder = fair.wiring.feeders[node]
  finished = fair.errands.first_where(it => game.is_done(it) and fair.is_on_errand(node, it))
  if finished is some(errand)
      and game.power()[errand.asker]
      and fair.appliance(errand.asker) is some(appliance) {
    cause = if node == errand.loose_plug {
      "That plug had worked loose."
    } else {
      "So that's my plug."
    }

    return Speech { speaker: errand.asker, words: "{cause} {thanks(appliance)}" }
  }

  if feeder == socket {
    return Speech { words: "The socket! And that note is in my own handwriting." }
  }

  if not lit.is_empty() {
    return Speech {
      speaker: lit[0],
      words: "That's the one! It brought back {list_of(fair, lit)}.",
    }
  }

  sequel = match game.held {
    none if game.power()[node] => "That joins up with your diagram."
    none => "But a plug that you pulled is still out."
    some(next) if next == feeder and not game.power()[feeder] =>
      "But the whole strip is dead! Follow its own {color_of(fair, next)} cord."
    some(next) => "Now follow the {color_of(fair, next)} cord from {name_of(fair, next)}."
  }

  Speech {
    speaker: patron(game, node),
    words: "That's the plug, in {feeder_of(fair, node)}. {sequel}",
  }
}

// During a call the organizer judges each pull. Otherwise someone who has been put out speaks up.
fn on_pulling(game: Game, plug: Int, darkened: [Int], is_mistake: Bool) -> Speech {
  (speaker, words) = match game.open_call {
    some(call) => (socket, why_call_is_not_done(game, call, plug, is_mistake))
    none => (darkened.first() else socket, blackout(game.fair, darkened))
  }

  Speech { speaker, words: if is_mistake { "Wrong plug! {words}" } else { words } }
}

fn why_call_is_not_done(game: Game, call: Call, plug: Int, is_mistake: Bool) -> Text {
  fair = game.fair
  missed = [call.first, call.second].filter(node => not fair.wiring.is_beyond(node, plug))
  if not missed.is_empty() {
    return "It doesn't feed {missed.map(node => name_of(fair, node)).join(" or ")}."
  }

  if plug != call.right_plug {
    return "It cuts off both, but it feeds more stalls than it needs to."
  }

  if game.lead_on(call) is none { return "That cuts off both, but another plug is still out." }

  // Even the right plug is a mistake if she took it for the end of the cord in her hand.
  opening = if is_mistake { "It isn't your cord's." } else { "I can't go by a guess." }
  "{opening} Please finish tracing both machines to the socket."
}

fn blackout(fair: Fair, darkened: [Int]) -> Text {
  if darkened.is_empty() {
    return "It's out, but everything beyond it was dark already."
  }

  "You've put out {list_of(fair, darkened)}!"
}

pub const rule_of_calls =
  "Pull the plug that cuts off both and the fewest others. Any other counts as a wrong plug."

// The open call's names, and what it still needs.
pub fn request_of(game: Game, call: Call) -> Text {
  task = if game.lead_on(call) is not none {
    "Trace both to the socket."
  } else if game.pulled_plugs().size > 1 {
    "Choose just one plug to leave out."
  } else {
    "Now choose a plug to pull."
  }

  "Sparks from {machines_of(game.fair, call)}! {task}"
}

fn list_of(fair: Fair, appliances: [Int]) -> Text {
  if appliances.size == fair.appliances().size { return "the whole fair" }
  names = appliances.map(node => name_of(fair, node))
  match names.size {
    1 => names[0]
    2 => "{names[0]} and {names[1]}"
    3 => "{names[0]}, {names[1]} and {names[2]}"
    else => "{names[0]}, {names[1]} and {names.size - 2} more"
  }
}

pub fn name_of(fair: Fair, node: Int) -> Text {
  match fair.fixtures[node].role {
    :the_socket => "the socket"
    :strip(letter) => "strip {letter}"
    :appliance(appliance) => "the {appliance.noun}"
  }
}

pub fn keeper_of(fair: Fair, node: Int) -> Text { fair.appliance(node)?.keeper else organizer }

pub fn speakers_of(fair: Fair, speech: Speech) -> Text {
  first = keeper_of(fair, speech.speaker)
  if speech.second is some(second) { "{first} and {keeper_of(fair, second)}" } else { first }
}

pub fn machines_of(fair: Fair, call: Call) -> Text {
  "{name_of(fair, call.first)} and {name_of(fair, call.second)}"
}

fn feeder_of(fair: Fair, node: Int) -> Text { name_of(fair, fair.wiring.feeders[node]) }

pub fn color_of(fair: Fair, node: Int) -> Text { fair.cord(node).color.name }

// What to do next when she isn't holding a cord, and the words for its button.
pub fn next_job(game: Game) -> (Text, Move)? {
  claim (result is none) == (game.lead() is none)
  claim if result is some((_, move)) { move is :pick_up(node) and game.lead() == node }

  label = match game.open_errands().first() {
    some(errand) => "Help {keeper_of(game.fair, errand.asker)}"
    none if game.open_call is none => "Find the socket"
    none => "Trace the sparks"
  }

  (label, :pick_up(try game.lead()))
}
