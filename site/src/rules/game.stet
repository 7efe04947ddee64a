// One evening's play: which cords the player has traced, and which plugs she has pulled.
import json { Json }
import ./fair { Call, Errand, Fair }
import ./power { Plug, flow, pull }
import ./wiring { path, socket }

// A tug shows where the cord goes for this many steps.
const tug_length = 12

pub type Move =
  | pick_up(node: Int)
  | feel(node: Int, step: Int)
  | touch_plug(node: Int)
  | tug
  | push_all_back

pub Move is Json

// What came of the latest move. The lists are of appliances. A move that finishes a call is news as
// a repair, whose cause is what the news would have been otherwise.
pub type News =
  | arrived
  | picked_up(node: Int)
  | moved_along(node: Int)
  | wrong_cord(held: Int, felt: Int, is_hint: Bool)
  | nothing_leads_here
  | already_traced(node: Int)
  | traced(node: Int, lit: List<Int>)
  | pulled(node: Int, darkened: List<Int>, is_mistake: Bool)
  | pushed(lit: List<Int>)
  | repaired(call: Call, cause: News)

// Each list has an item for every node.
pub type Game {
  pub readonly fair: Frozen<Fair>,
  pub readonly plugs: List<Plug>,
  pub readonly is_traced: List<Bool>,
  // The step at which she last had hold of each cord.
  pub readonly places: List<Int>,
  pub readonly held: Int? = none,
  pub readonly wrong_plugs: Int = 0,
  pub readonly hints: Int = 0,
  // The fair's calls are done in order, so this many of the first ones are.
  pub readonly calls_done: Int = 0,
  pub readonly open_call: Call? = none,
  pub readonly is_won: Bool = false,
  pub readonly news: News = :arrived,
}
  claim @plugs.size == @fair.wiring.node_count() and @is_traced.size == @plugs.size
  // A plug that's in is loose exactly if it was at first, and she hasn't traced its cord.
  claim every node in 0..@plugs.size {
    @plugs[node] == :out
      or (@plugs[node] == :loose) == (was_loose(@fair, node) and not @is_traced[node])
  }
  // The socket has no cord to trace or pull.
  claim not @is_traced[socket] and @plugs[socket] != :out
  // She never holds a cord that's already traced, and her place on each cord is one of its steps.
  claim if @held is some(held) { @fair.wiring.has_cord(held) and not @is_traced[held] }
  claim @places.size == @plugs.size
  claim every node in 1..@places.size { 0 <= @places[node] <= @fair.last_step(node) }
  // Only the next call can be open, and the win waits for them all.
  claim 0 <= @calls_done <= @fair.calls.size
  claim @open_call is none or @open_call == @fair.calls.get(@calls_done)
  claim if @is_won { @calls_done == @fair.calls.size }
  // A move does one call at most.
  claim cause_of(@news) is not :repaired(_, _)

spec fn was_loose(fair: Fair, node: Int) -> Bool {
  any errand in fair.errands { errand.loose_plug == node }
}

pub fn Game.new(fair: Frozen<Fair>) -> Game {
  claim identical(result.fair, fair)
  claim not result.plugs.has(:out) and not result.is_traced.has(true) and result.held is none
  claim not result.is_won and result.calls_done == 0 and result.open_call is none
  claim result.hints == 0 and result.wrong_plugs == 0 and result.stars() == 3

  count = fair.wiring.node_count()
  Game {
    fair,
    plugs: List.filled_by(count, node => plug_as_found(fair, node)),
    is_traced: List.filled(count, false),
    places: List.filled(count, 0),
  }
}

pub fn Game.replay(fair: Frozen<Fair>, moves: [Move]) -> Game {
  var game = Game(fair)
  for move in moves { game.play(move) }
  game
}

fn plug_as_found(fair: Fair, node: Int) -> Plug {
  if fair.errands.any(errand => errand.loose_plug == node) { :loose } else { :snug }
}

pub fn Game.power(self) -> List<Bool> { flow(@fair.wiring, @plugs) }

// A move that names no cord of this fair does nothing, since saved moves may hold anything.
pub fn Game.play(edit self, move: Move) {
  claim identical(@fair, old @fair)
  claim never panics except [count_one]
  claim terminates

  // A cord is traced by touching its plug while holding it, and in no other way. It stays traced.
  claim every node in 1..@plugs.size {
    @is_traced[node]
      == ((old @is_traced)[node] or (move == :touch_plug(node) and old @held == node))
  }

  // She can pick up any untraced cord of an appliance, or of a strip that she has reached.
  claim if move is :pick_up(node) {
    @held == if can_pick_up(old self, node) { some(node) } else { old @held }
  }

  // Touching any other plug that's in pulls it, which darkens exactly what lies beyond it.
  claim if move is :touch_plug(plug)
      and @fair.wiring.has_cord(plug)
      and old @held != plug
      and (old @plugs)[plug] != :out {
    every node in 0..@plugs.size {
      @power()[node] == ((old self).power()[node] and not @fair.wiring.is_beyond(node, plug))
    }
  }

  // Picking up, marking and tugging move no plug and change no light.
  claim if move is :pick_up(_) | :feel(_, _) | :tug {
    @plugs == old @plugs and @power() == (old self).power()
  }

  // A plug comes out or goes in only when she touches it, or pushes them all back.
  claim @plugs[socket] == (old @plugs)[socket]
  claim every node in 1..@plugs.size {
    (@plugs[node] == :out)
      == if move == :touch_plug(node) {
        (old @plugs)[node] != :out and old @held != node
      } else {
        (old @plugs)[node] == :out and move != :push_all_back
      }
  }

  // Nothing goes dark unless she has just pulled a plug on its path.
  claim every node in 0..@plugs.size {
    if (old self).power()[node] and not @power()[node] {
      move is :touch_plug(plug)
        and @fair.wiring.has_cord(plug)
        and @plugs[plug] == :out
        and @fair.wiring.is_beyond(node, plug)
    }
  }

  // The news of a plug names exactly the appliances whose lights it changed.
  claim if move == :push_all_back or (move is :touch_plug(plug) and @fair.wiring.has_cord(plug)) {
    names_what_changed(old self, self)
  }

  // She's charged only for a tug that shows something, for feeling another untraced cord of her
  // color, for pulling an untraced plug while she holds another cord, and for pulling any plug but
  // the right one during a call. Once she has won, all are free.
  spec is_scored = not old @is_won
  spec is_tug = move == :tug
    and old @held is some(cord)
    and (old @places)[cord] < (old @fair).tangle.cords[cord - 1].cells.size - 1
  spec is_guess = move is :feel(felt, _)
    and (old @fair).wiring.has_cord(felt)
    and old @held is some(hers)
    and hers != felt
    and (old @fair).tangle.cords[hers - 1].color == (old @fair).tangle.cords[felt - 1].color
    and not (old @is_traced)[felt]
  spec is_wrong = move is :touch_plug(plug)
    and (old @fair).wiring.has_cord(plug)
    and old @held != plug
    and (old @plugs)[plug] != :out
    and ((old @held is not none and not (old @is_traced)[plug])
      or (old @open_call is some(call) and call.right_plug != plug))
  claim @hints == old @hints + if is_scored and (is_tug or is_guess) { 1 } else { 0 }
  claim @wrong_plugs == old @wrong_plugs + if is_scored and is_wrong { 1 } else { 0 }

  // An open call is done at the first move after which both its cords are traced to the socket, and
  // the right plug is the only one out.
  claim call_repaired(@news)
    == if old @open_call is some(call) and is_answered(self, call) { some(call) } else { none }
  claim @calls_done == old @calls_done + if call_repaired(@news) is none { 0 } else { 1 }

  // A call opens at the first move after which every earlier job is done and no plug is out. It
  // stays open until it's done.
  claim (@open_call is not none)
    == ((old @open_call is not none and call_repaired(@news) is none)
      or (@are_errands_and_socket_done() and not @plugs.has(:out) and not @are_jobs_done()))

  // She wins at the first move after which every job is done and no plug is out, and that lasts.
  claim @is_won == (old @is_won or (@are_jobs_done() and not @plugs.has(:out)))

  @carry_out(move)
  @review_jobs()
}

spec fn names_what_changed(before: Game, now: Game) -> Bool {
  cause_of(now.news) is :traced(_, named) | :pulled(_, named, _) | :pushed(named)
    and named == now.fair.appliances().filter(node => now.power()[node] != before.power()[node])
}

// What the move itself did, whether or not that has finished a call.
spec fn cause_of(news: News) -> News {
  if news is :repaired(_, cause) { cause } else { news }
}

spec fn call_repaired(news: News) -> Call? {
  if news is :repaired(call, _) { call } else { none }
}

spec fn is_answered(game: Game, call: Call) -> Bool {
  every node in 1..game.plugs.size {
    (game.is_traced[node] or not game.fair.is_on_call(node, call))
      and (game.plugs[node] == :out) == (node == call.right_plug)
  }
}

// After a move, the open call may be done. If none is open, the next may open, or she may win. No
// move does two of those, since a call is done with its plug out, and the rest need every plug in.
fn Game.review_jobs(edit self) {
  // These say what this step leaves alone, and repeat a claim of `play`. The proof of `play` can
  // do without them, but then takes nearly twice as long.
  claim identical(@fair, old @fair)
    and identical(@plugs, old @plugs)
    and identical(@is_traced, old @is_traced)
  claim cause_of(@news) == cause_of(old @news)
    and @held == old @held
    and @hints == old @hints
    and @wrong_plugs == old @wrong_plugs
  claim call_repaired(@news)
    == if old @open_call is some(call) and is_answered(self, call) { some(call) } else { none }

  // A repair is news for one move only, even if the next does nothing.
  if @news is :repaired(_, cause) { @news = cause }

  if @open_call is some(call) {
    if @is_only_plug_out(call.right_plug) and @lead_on(call) is none { @finish_call(call) }
  } else if not @plugs.has(:out) and @are_errands_and_socket_done() {
    if @calls_done == @fair.calls.size {
      @is_won = true
    } else {
      @open_call = @fair.calls[@calls_done]
    }
  }
}

fn Game.finish_call(edit self, call: Call) {
  proved require @open_call == call and @news is not :repaired(_, _)

  @news = :repaired(call, @news)
  @open_call = none
  @calls_done += 1
}

fn Game.carry_out(edit self, move: Move) {
  // This repeats a claim of `play`, which can't be proved without it.
  claim if move == :push_all_back or (move is :touch_plug(plug) and @fair.wiring.has_cord(plug)) {
    names_what_changed(old self, self)
  }

  match move {
    :pick_up(node) | :feel(node, _) | :touch_plug(node) if not @fair.wiring.has_cord(node) => return
    :pick_up(node) => @pick_up(node)
    :feel(node, step) => @feel(node, step)
    :touch_plug(node) if @held == node => @trace_cord(node)
    :touch_plug(node) if @plugs[node] == :out => @push_back([node])
    :touch_plug(node) => @pull_out(node)
    :tug => @tug()
    :push_all_back => @push_back(@pulled_plugs())
  }
}

fn Game.pick_up(edit self, node: Int) {
  proved require @fair.wiring.has_cord(node)

  if @is_traced[node] {
    @news = :already_traced(node)
  } else if @fair.appliance(node) is none and not @is_reached(node) {
    @news = :nothing_leads_here
  } else {
    @held = node
    @news = :picked_up(node)
  }
}

fn Game.feel(edit self, node: Int, step: Int) {
  proved require @fair.wiring.has_cord(node)

  @news = match @held {
    none if @is_traced[node] => :already_traced(node)
    none => :nothing_leads_here
    some(held) if held != node => {
      // She already knows that a traced cord, or one of another color, isn't hers.
      could_be_hers = @fair.cord(node).color == @fair.cord(held).color and not @is_traced[node]
      is_hint = could_be_hers and not @is_won
      if is_hint { count_one(edit @hints) }
      :wrong_cord(held, node, is_hint)
    }
    some(_) => {
      @places[node] = step.clamp(0, @fair.last_step(node))
      :moved_along(node)
    }
  }
}

fn Game.tug(edit self) {
  held = @held else return
  if @is_at_plug() { return }
  if not @is_won { count_one(edit @hints) }
  @feel(held, @places[held] + tug_length)
}

// She presses the plug home. Unless that has helped someone, she goes on to the next cord.
fn Game.trace_cord(edit self, node: Int) {
  proved require @fair.wiring.has_cord(node)

  (before, waiting) = (@power(), @open_errands().size)
  @is_traced[node] = true
  @plugs[node] = :snug
  @held = none
  lit = @changed_since(before)
  next = @first_untraced(node)
  has_helped = not lit.is_empty() or @open_errands().size < waiting
  @held = if has_helped or next == socket { none } else { next }
  @news = :traced(node, lit)
}

fn Game.pull_out(edit self, plug: Int) {
  proved require @fair.wiring.has_cord(plug)

  before = @power()
  pull(@fair.wiring, edit @plugs, plug)
  is_wrong_for_call = @open_call is some(call) and plug != call.right_plug
  is_mistake = is_wrong_for_call or (@held is not none and not @is_traced[plug])
  if is_mistake and not @is_won { count_one(edit @wrong_plugs) }
  @news = :pulled(plug, @changed_since(before), is_mistake)
}

// It would take 2^63 moves to overflow a tally.
fn count_one(edit tally: Int) { tally += 1 }

// A loose plug goes back as she found it, so no errand is done by luck.
fn Game.push_back(edit self, plugs: [Int]) {
  proved require every plug in plugs { @fair.wiring.has_node(plug) }
  claim every node in 0..@plugs.size {
    (@plugs[node] == :out) == ((old @plugs)[node] == :out and not plugs.has(node))
  }

  before = @power()
  for plug in plugs {
    @plugs[plug] = if @is_traced[plug] { :snug } else { plug_as_found(@fair, plug) }
  }

  @news = :pushed(@changed_since(before))
}

// The appliances that have gone dark or lit up since the power was `before`.
fn Game.changed_since(self, before: [Bool]) -> List<Int> {
  proved require before.size == @plugs.size

  now = @power()
  @fair.appliances().filter(node => now[node] != before[node])
}

pub fn Game.traced_count(self) -> Int { @is_traced.count(it => it) }

pub fn Game.pulled_plugs(self) -> List<Int> { @fair.nodes().filter(node => @plugs[node] == :out) }

fn Game.is_only_plug_out(self, plug: Int) -> Bool {
  every node in 1..@plugs.size { (@plugs[node] == :out) == (node == plug) }
}

// Whether a traced cord leads to this strip, or to the socket.
pub fn Game.is_reached(self, node: Int) -> Bool {
  claim result
    == any fed in 1..@plugs.size { @is_traced[fed] and @fair.wiring.feeders[fed] == node }

  @fair.wiring.fed_by(node).any(fed => @is_traced[fed])
}

// Whether the open call is about this stall.
pub fn Game.is_called(self, node: Int) -> Bool { @open_call is some(call) and call.names(node) }

pub fn Game.is_at_plug(self) -> Bool {
  @held is some(held) and @places[held] == @fair.last_step(held)
}

// Where the traced cords from this node give out, which is the socket if they go all the way.
pub fn Game.first_untraced(self, from: Int) -> Int {
  require @fair.wiring.has_node(from)
  claim @fair.wiring.has_node(result) and @fair.wiring.is_beyond(from, result)
  claim not @is_traced[result]
  claim every node in path(@fair.wiring, from) {
    if node > result { @is_traced[node] } else { @fair.wiring.is_beyond(result, node) }
  }

  var node = from
  while node != socket and @is_traced[node] {
    invariant @fair.wiring.has_node(node) and path(@fair.wiring, from).has(node)

    node = @fair.wiring.feeders[node]
  }

  node
}

// An errand is done once every cord from the asker to the loose plug is traced.
pub fn Game.is_done(self, errand: Errand) -> Bool {
  not @fair.wiring.is_beyond(@first_untraced(errand.asker), errand.loose_plug)
}

pub fn Game.open_errands(self) -> List<Errand> { @fair.errands.filter(it => not @is_done(it)) }

spec fn can_pick_up(game: Game, node: Int) -> Bool {
  game.fair.wiring.has_cord(node)
    and not game.is_traced[node]
    and (game.fair.appliance(node) is not none or game.is_reached(node))
}

// The best cord to follow toward the socket, or none once that's found.
pub fn Game.lead_to_socket(self) -> Int? {
  claim (result is none) == @is_reached(socket)
  claim if result is some(node) { can_pick_up(self, node) }

  if @is_reached(socket) { return none }
  nearest = @fair.nodes().find_where(node => @is_reached(node)) else return @fair.errands[0].asker

  // If this strip's own cord were traced, she would have reached its feeder, which comes earlier.
  prove not @is_reached(@fair.nodes()[@fair.wiring.feeders[nearest]])
  nearest
}

// The next cord that a call needs, or none once both of its stalls are traced to the socket.
pub fn Game.lead_on(self, call: Call) -> Int? {
  require @fair.calls.has(call)
  claim (result is none)
    == every node in 1..@plugs.size { @is_traced[node] or not @fair.is_on_call(node, call) }

  claim if result is some(node) { can_pick_up(self, node) and @fair.is_on_call(node, call) }

  [@first_untraced(call.first), @first_untraced(call.second)].first_where(node => node != socket)
}

// The cord to follow for her next job. There's one that she can pick up, as long as an errand, the
// socket or an open call needs any.
pub fn Game.lead(self) -> Int? {
  claim never panics
  claim (result is none)
    == (@are_errands_and_socket_done() and if @open_call is some(call) { @lead_on(call) is none })
  claim if result is some(node) { can_pick_up(self, node) }
  claim if @are_errands_and_socket_done() and @open_call is some(call) { result == @lead_on(call) }

  if @open_errands().first() is some(errand) { return @first_untraced(errand.asker) }
  if @lead_to_socket() is some(node) { return node }
  @lead_on(try @open_call)
}

pub fn Game.are_errands_and_socket_done(self) -> Bool {
  @is_reached(socket) and @open_errands().is_empty()
}

pub fn Game.are_jobs_done(self) -> Bool {
  @are_errands_and_socket_done() and @calls_done == @fair.calls.size
}

// Whether only a pulled plug stands between her and the next call, or the win.
pub fn Game.is_waiting_for_lights(self) -> Bool {
  not @is_won and @open_call is none and @are_errands_and_socket_done()
}

// A wrong plug costs as much as three hints. Neither is counted once she has won.
pub fn Game.stars(self) -> Int {
  match 3 * @wrong_plugs + @hints {
    0 => 3
    1..=6 => 2
    else => 1
  }
}
