// Draws the diagram. Its symbols take the player to their places, and its plugs work.
import browser
import icons { Icon }
import ../art/cords { Length }
import ../rules/cast { Appliance }
import ../rules/wiring { socket }
import ../shapes/diagram { Symbol, lay_out }
import ../state/player
import ../state/presses { Stroke }
import ../state/session
import ../story/speech { name_of }

const row_height = 33.0
const label_width = 112
const least_width = 270
const narrowest_column = 42
const widest_column = 64

// Where the street is hidden, there's nowhere for a symbol to take her.
pub view Schematic(is_street_hidden: Bool = false, on.pull) {
  live symbols = lay_out(session.game)
  live columns = (@symbols.map(symbol => symbol.column).max() else 0) + 1
  live column_width =
    ((least_width - label_width) / @columns).clamp(narrowest_column, widest_column)
  live left = (@columns - 1) * @column_width + 50
  live height = F64(@symbols.count(symbol => symbol.column == 0)) * row_height

  <svg
    class="schematic"
    role="group"
    aria-label="Diagram"
    viewBox="{-@left} -19 {max(@left + label_width, least_width)} {@height + 7.0}"
  >
    for symbol in @symbols {
      node = symbol.node
      feeder = @symbols.first_where(it => it.node == session.fair.wiring.feeders[node])
      <g
        class="branch"
        class.powered={session.power[node]}
        class.called={session.game.is_called(node)}
        data-branch={node}
        style.translate="{-symbol.column * @column_width}px {symbol.middle() * row_height}px"
      >
        if session.game.is_traced[node] and feeder is some(strip) {
          <TracedCord
            node={node}
            length={(strip.column - symbol.column) * @column_width - 9}
            on.pull={on.pull()}
          />
        } else if node != socket {
          <LooseEnd node={node}/>
        }
        if is_street_hidden {
          <Figure symbol={symbol}/>
        } else {
          <Button label="Go to {name_of(session.fair, node)}" on.press={player.go_to(node)}>
            <Figure symbol={symbol}/>
          </Button>
        }
      </g>
    }
  </svg>
}

view TracedCord(node: Int, length: Int, on.pull) {
  live color = session.fair.cord(node).color
  live is_out = session.game.plugs[node] == :out
  live tip = (if @is_out { 9 } else { 0 }) - length

  fn touch(stroke: Stroke) {
    if not presses.counts_on_plug(stroke, node) { return }
    player.play(:touch_plug(node))
    if @is_out { on.pull() }
  }

  <g transform="scale(0.625)"><Length color={@color} path="M0 0H{(@tip + 5) * 8 / 5}"/></g>
  <Button
    label="{if @is_out { "Plug in" } else { "Unplug" }} {name_of(session.fair, node)}"
    on.press={touch(value)}
  >
    <rect x={-length} y="-14" width={length - 12} height="28" fill="transparent"/>
    if @is_out { <path class="inked" d="M{@tip} -3h-5m0 6h5"/> }
    <path class="inked plug-symbol cord-{@color.name}" d="M{@tip} -7h6l5 4v6l-5 4h-6z"/>
  </Button>
}

view LooseEnd(node: Int) {
  <g
    class="loose-end cord-{session.fair.cord(node).color.name}"
    class.held={session.game.held == node}
  >
    <path class="inked" d="M0 0H-28" stroke-dasharray="2 4"/>
    <circle class="inked" cx="-37" r="9"/>
    <text x="-37" y="4.5" class="lettering">"?"</text>
  </g>
}

view Figure(symbol: Symbol) {
  match session.fair.fixtures[symbol.node].role {
    :the_socket => {
      <rect class="inked body" x="-21" y="-15" width="30" height="30" rx="7"/>
      <path class="inked" d="M-10 -6v7m8 -7v7M-6 6v1"/>
    }
    :strip(letter) => {
      height = (symbol.bottom - symbol.top) * row_height + 24.0
      <rect class="inked body" x="-9" y={-height / 2.0} width="18" height={height} rx="5"/>
      <text y="4.5" class="lettering">"{letter}"</text>
    }
    :appliance(appliance) => {
      <rect x="-13" y="-14" width={label_width} height="28" fill="transparent"/>
      if session.game.is_called(symbol.node) {
        <circle class="rays" r="14" pathLength="12"/>
      }
      <circle class="inked body" r="13"/>
      <svg x="-8" y="-8" width="16" height="16" viewBox="0 0 24 24">
        <Icon name={icon_of(appliance)} width="24" height="24"/>
      </svg>
      <text x="19" y="4.5">{appliance.sign}</text>
    }
  }
}

// SVG has no button of its own.
view Button(label: Str, children: view(), on.press: Stroke) {
  <g
    role="button"
    tabindex="0"
    aria-label={label}
    on.mount={presses.hand_back_taps(element, stroke => on.press(stroke))}
    on.click={on.press(presses.stroke_of_click(event.click_count))}
    on.keydown.enter={on.press(presses.stroke_of_key(event))}
    on.keydown.space.prevent={on.press(presses.stroke_of_key(event))}
  >
    children()
  </g>
}

table icon_of(appliance: Appliance) -> icons.Drawing {
  :popcorn      => icons.popcorn
  :carousel     => icons.tent
  :castle       => icons.castle
  :lemonade     => icons.citrus
  :fortunes     => icons.sparkles
  :wheel        => icons.ferris_wheel
  :ice_cream    => icons.ice_cream_cone
  :band         => icons.guitar
  :cotton_candy => icons.lollipop
  :ducks        => icons.bird
  :tube_man     => icons.person_standing
  :coffee       => icons.coffee
  :prizes       => icons.gift
  :hot_dogs     => icons.flame
  :lava_lamps   => icons.lamp
  :robot        => icons.bot
  :doughnuts    => icons.donut
  :bubbles      => icons.bubbles
}
