// A stall is a booth with a machine on its counter, or else a ride.
import ../rules/cast { Appliance }
import ../rules/grid { Plot }
import ../shapes/point { cell_size }
import ./machines { Machine }
import ./people { Person }
import ./placing { at_corner }
import ./rides

const paints: List<Literal> = [
  "#d9414e", "#3d7fd1", "#e0762b", "#dba514", "#7c4dc4", "#1f9e8f", "#e0609a",
]

pub view Stall(appliance: Appliance, plot: Plot, is_live: Bool, is_in_view: Bool, is_faulty: Bool) {
  live side = plot.width * cell_size

  <g
    class="stall"
    class.live={is_live}
    class.moving={is_live and is_in_view}
    data-stall={appliance.name}
    transform={at_corner(plot)}
  >
    <rect y={@side - 30} width={@side} height="28" rx="14" fill="#0005"/>
    match appliance {
      :carousel => <Ride appliance={appliance} is_live={is_live}><rides.Carousel/></Ride>
      :wheel => <Ride appliance={appliance} is_live={is_live}><rides.FerrisWheel/></Ride>
      :castle => <Ride appliance={appliance} is_live={is_live}><rides.Castle/></Ride>
      :band => <Ride appliance={appliance} is_live={is_live}><rides.Band/></Ride>
      :tube_man => {
        <rides.TubeMan/>
        <g transform="translate(36 184)"><Keeper appliance={appliance} is_live={is_live}/></g>
      }
      else => <Booth appliance={appliance} is_live={is_live}/>
    }
    if is_faulty and is_live { <Sparks side={@side}/> }
    // The cord comes out of this.
    <circle cx={@side - 48} cy={@side - 16} r="9" fill="#17142b" stroke="#e8dfc8" stroke-width="3"/>
  </g>
}

// They fly from where a booth has its machine, and stay inside the plot.
view Sparks(side: Int) {
  <g class="sparks" transform="scale({F64(side) / 192.0}) translate(120 104)">
    for i in 0..7 {
      <g transform="rotate({i * 38 - 114})">
        <path
          class="flicker"
          style.animation-delay="{i * -290}ms"
          d="M1 -24l-9 -20l8 1l-3 -21l12 28l-8 -1z"
          fill="#fff6a8"
          stroke="#e8590c"
          stroke-width="2"
        />
      </g>
    }
  </g>
}

pub view Keeper(appliance: Appliance, is_live: Bool) {
  <Person look={Int(appliance) * 17 + 115} is_glum={not is_live}/>
}

view Ride(appliance: Appliance, is_live: Bool, children: view()) {
  children()
  <g transform="translate(122 238)"><Sign words={appliance.sign}/></g>
  <g transform="translate(26 256)"><Keeper appliance={appliance} is_live={is_live}/></g>
}

view Booth(appliance: Appliance, is_live: Bool) {
  live paint = paints[Int(appliance) % paints.size]

  <rect x="12" y="50" width="168" height="92" fill={@paint}/>
  <rect x="12" y="50" width="168" height="92" fill="#2a1430b0"/>
  <path d="M13 50v92M179 50v92" stroke="#e8dfc8" stroke-width="5"/>
  <g transform="translate(46 166) scale(1.2)">
    <Keeper appliance={appliance} is_live={is_live}/>
  </g>
  <rect x="9" y="142" width="174" height="44" rx="3" fill={@paint}/>
  <path d="M12 148{"l10.5 16l10.5 -16".repeat(8)}" fill="#fff3dc"/>
  <rect x="3" y="139" width="186" height="10" rx="4" fill="#c99a62"/>
  <g transform="translate(124 140)"><Machine appliance={appliance}/></g>
  for stripe in 0..8 {
    <path
      d="M{16 + stripe * 20} 20h20L{24 + stripe * 24} 48a12 11 0 0 1 -24 0z"
      fill={if stripe % 2 == 0 { @paint } else { "#fff3dc" }}
    />
  }
  <Bulbs path="M12 60H181" spacing={24}/>
  <g transform="translate(96 15)"><Sign words={appliance.sign}/></g>
}

view Sign(words: Str) {
  <rect
    x="-64"
    y="-13"
    width="128"
    height="26"
    rx="8"
    fill="#35203f"
    stroke="#f2c14e"
    stroke-width="2.5"
  />
  <text y="5.5" class="lettering" font-size="16" fill="#ffe9a8">{words}</text>
}

// A bulb is a dash of no length, so that one path draws a whole string of them.
pub view Bulbs(path: Str, spacing: Int) {
  <path class="halos" d={path} stroke-dasharray="0 {spacing}"/>
  <path class="bulbs" d={path} stroke-dasharray="0 {spacing}"/>
}
