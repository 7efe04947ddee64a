// Cords, their tape, power strips, plugs and the socket.
import ../rules/fair { Fair }
import ../rules/grid { Plot }
import ../rules/tangle { Color, Cord }
import ../shapes/curves { Curve }
import ../shapes/point { cell_size }
import ../shapes/tape { Piece, tape_length, tape_width }
import ./placing { at_center, at_corner }

pub view Cords(fair: Fair, curves: [Curve]) {
  // The last two steps are left to the plug, which takes up that slack when it's pulled.
  for node in 1..curves.size {
    <Length
      color={fair.cord(node).color}
      path={curves[node].path(0, fair.last_step(node) - 2)}
      data-cord={node}
    />
  }
  for node in 1..curves.size {
    bridges = curves[node].bridges.map(step => curves[node].path(step, step))
    <Length color={fair.cord(node).color} path={bridges.join("")} data-bridges={node}/>
  }
}

// Each color has a marking of its own too, for anyone who can't tell the colors apart.
pub view Length(color: Color, path: Str, ...g) {
  <g class="cord cord-{color.name}" ...>
    <path class="outline" d={path}/>
    <path class="jacket" d={path}/>
    <path class="marking" d={path}/>
  </g>
}

pub view Tape(pieces: [Piece], ...g) {
  <g class="tape" ...>
    for piece in pieces {
      angle = piece.forward.y.atan2(piece.forward.x).to_degrees()
      <rect
        x={-tape_width / 2.0}
        y={-tape_length / 2.0}
        width={tape_width}
        height={tape_length}
        transform="translate({piece.middle.written()}) rotate({angle.round_to(1)})"
      />
    }
  </g>
}

pub view Plug(cord: Cord, is_out: Bool, ...g) {
  live cell = cord.cells[cord.cells.size - 1]
  live is_from_above = cord.cells[cord.cells.size - 2].y < @cell.y

  <g
    class="plug cord-{cord.color.name}"
    class.out={is_out}
    transform="{at_center(@cell)} rotate({if @is_from_above { 180 } else { 0 }})"
    ...
  >
    <Length color={cord.color} path={if is_out { "M0 48v-4" } else { "M0 48V10" }}/>
    <g class="plug-body">
      <path d="M-5 -4v-13M5 -4v-13" class="prongs"/>
      <path d="M-12 -5q0 -7 7 -7h10q7 0 7 7v9l-6 8v7h-12v-7l-6 -8z" class="casing"/>
      <path d="M-6 -5h12M-6 0h12M-4 14h8" stroke="#0005" stroke-width="2"/>
    </g>
  </g>
}

pub view Strip(plot: Plot, letter: Char, is_live: Bool) {
  live length = plot.width * cell_size

  <g class="strip" class.live={is_live} data-strip="{letter}" transform={at_corner(plot)}>
    <rect y="5" width={@length + 4} height="34" rx="9" fill="#0004"/>
    <rect
      x="-2"
      y="-1"
      width={@length + 4}
      height="34"
      rx="8"
      fill="#d9d4c7"
      stroke="#1b1830"
      stroke-width="2"
    />
    <text x="13" y="23" class="lettering" font-size="19" fill="#2b2540">"{letter}"</text>
    <rect class="pilot" x="24" y="7" width="6" height="18" rx="3"/>
    for outlet in 1..plot.width {
      x = outlet * cell_size + 16
      <circle cx={x} cy="16" r="11" fill="#b9b3a4"/>
      <path d="M{x - 4} 11v9m8 -9v9" stroke="#3b3550" stroke-width="2.5"/>
    }
  </g>
}

pub view Socket(plot: Plot) {
  <g class="socket" transform={at_center(plot.middle())}>
    <rect
      x="-19"
      y="-21"
      width="38"
      height="42"
      rx="6"
      fill="#e8dfc8"
      stroke="#1b1830"
      stroke-width="2"
    />
    <circle r="12" fill="#c9bfa6"/>
    <path d="M-4 -5v9m8 -9v9" stroke="#3b3550" stroke-width="2.5"/>
    <g transform="translate(2 -42) rotate(-6)" class="lettering" font-size="10" fill="#4a2c2a">
      <rect x="-26" y="-15" width="52" height="30" fill="#ffe98a"/>
      <text y="-2">"DO NOT"</text>
      <text y="10">"UNPLUG"</text>
    </g>
  </g>
}
