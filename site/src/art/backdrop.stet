// The street itself: the houses along the top, the paving, and the hedge along the bottom.
import ../rules/fair { house_width }
import ../rules/grid { Plot }
import ../shapes/point { cell_size }

const walls: List<Literal> = [
  "#7d4a5a", "#47617c", "#86694f", "#4c6b66", "#67527f", "#8a5548", "#56608c",
]

const doors: List<Literal> = ["#24504f", "#7a2f3a", "#2c3565", "#8a6a25"]

const shops: List<Text> = [
  "BAKERY", "BOOKS", "CANDLES", "LAUNDRY", "HATS", "CLOCKS", "STRING", "FUSES", "TEA ROOM",
]

pub view Backdrop(ground: Plot) {
  live width = ground.width * cell_size

  <g transform="translate(0 {ground.y * cell_size})">
    <Paving width={@width} height={ground.height * cell_size}/>
    for house in 0..ground.width / house_width {
      <g transform="translate({house * house_width * cell_size} 0)"><House number={house}/></g>
    }
  </g>
}

view Paving(width: Int, height: Int) {
  <defs>
    <pattern id="slabs" width="128" height="96" patternUnits="userSpaceOnUse">
      <rect width="128" height="96" fill="#4b4969"/>
      <path d="M1 1h62v46H1zM97 49h31v46H97zM0 49h31v46H0z" fill="#535173"/>
      <path d="M65 1h62v46H65zM33 49h62v46H33z" fill="#504e70"/>
    </pattern>
    <pattern id="cobbles" width="84" height="40" patternUnits="userSpaceOnUse">
      <rect width="84" height="40" fill="#383755"/>
      <path d="M10 10h8M66 10h8M24 30h8M-4 30h8M80 30h8" stroke="#403f60" stroke-width="17"/>
      <path d="M38 10h8M52 30h8" stroke="#444263" stroke-width="17"/>
    </pattern>
    <pattern id="hedge" width="96" height="96" y={height} patternUnits="userSpaceOnUse">
      <path d="M0 18q12 -22 30 -6q18 -18 36 0q18 -14 30 6v80H0z" fill="#24473f"/>
      <path
        d="M12 34q8 -10 16 0M54 28q8 -10 16 0M34 54q8 -10 16 0M74 52q7 -9 14 0"
        fill="none"
        stroke="#326052"
        stroke-width="4"
      />
    </pattern>
  </defs>
  <rect width={width} height={height + 64} fill="url(#slabs)"/>
  <rect y="400" width={width} height="400" fill="url(#cobbles)"/>
  <path d="M0 388h{width}v12H0zM0 800h{width}v12H0z" fill="#605e80"/>
  <path d="M0 400h{width}v8H0zM0 0h{width}v14H0z" fill="#0003"/>
  for x in 300..width by 830 {
    <ellipse
      cx={x}
      cy={500 + x % 200}
      rx="30"
      ry="22"
      fill="#33324e"
      stroke="#4a4869"
      stroke-width="4"
    />
    <path d="M{x - 14} {492 + x % 200}h28m-32 8h36m-32 8h28" stroke="#4a4869" stroke-width="3"/>
  }
  <rect y={height} width={width} height="64" fill="url(#hedge)"/>
}

// A house stands on the origin. Its number picks its colors, its roof and its lit windows.
view House(number: Int) {
  live eaves = -216 - number * 7 % 3 * 14

  <rect x={40 + number % 3 * 70} y={@eaves - 62} width="24" height="50" fill="#3d2f48"/>
  if number % 2 == 0 {
    <path d="M-4 {@eaves}l28 -44h208l28 44z" fill="#2e2846"/>
  } else {
    <path d="M-4 {@eaves}l132 -66l132 66z" fill="#382b48"/>
    <circle cx="128" cy={@eaves - 26} r="11" fill="#23203d" stroke="#9c90a8" stroke-width="3"/>
  }
  <rect y={@eaves} width="256" height={-@eaves} fill={walls[number % walls.size]}/>
  <path d="M0 {@eaves}h256v9H4V-16H256V0H0z" fill="#0003"/>
  for i in 0..3 {
    x = 32 + i * 74
    <rect
      x={x}
      y="-196"
      width="44"
      height="54"
      rx="3"
      fill={if (number * 5 + i) % 4 == 0 { "#5b5f94" } else { "#262445" }}
    />
    <path
      d="M{x} -196h44v54h-44zm22 0v54m-22 -30h44"
      fill="none"
      stroke="#aa9fb4"
      stroke-width="3"
    />
    if (number + i) % 3 == 0 {
      <path d="M{x + 3} -144h40" stroke="#c9667f" stroke-width="10" stroke-dasharray="0 9.5"/>
      <rect x={x - 3} y="-142" width="50" height="10" rx="2" fill="#2f4a40"/>
    }
  }
  <rect x="20" y="-122" width="184" height="26" rx="3" fill={doors[number % doors.size]}/>
  <text x="112" y="-103" class="lettering" font-size="15" letter-spacing="3" fill="#d8cba8">
    {shops[number % shops.size]}
  </text>
  <rect
    x="86"
    y="-86"
    width="114"
    height="60"
    fill="#262445"
    stroke={doors[number % doors.size]}
    stroke-width="6"
  />
  <path d="M104 -30l30 -52h16l-30 52zM130 -30l30 -52h6l-30 52z" fill="#fff1"/>
  <path d="M24 0v-68a23 20 0 0 1 46 0V0z" fill={doors[number % doors.size]}/>
  <circle cx="61" cy="-38" r="3" fill="#d8b45a"/>
}
