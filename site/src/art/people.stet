// People, and the small things around their feet. A `look` is any number, and picks the details.
import ../rules/grid { Cell }

const skins: List<Literal> = ["#f0c4a0", "#d9a074", "#a8704a", "#7a4c32", "#e8b48c"]

const hairs: List<Literal> = [
  "#2a1f2b", "#6b3b24", "#c98f3d", "#b9b4c4", "#a3402a", "#3b2a24", "#1f1b2e",
]

const trousers: List<Literal> = ["#272a4a", "#43324a", "#2b4152"]

const coats: List<Literal> = [
  "#c4574e", "#3f8f8b", "#c99a45", "#7d68b5", "#4f7cb8", "#b8628c", "#6f9455", "#c9bfae", "#a8593a",
  "#5aa0b8", "#8f4668",
]

pub fn look_of(cell: Cell) -> Int { (cell.x * 7919 + cell.y * cell.y * 104_729) % 100_003 }

// Someone in the crowd. One in four is a child with a balloon.
pub view Visitor(look: Int) {
  <ellipse rx="16" ry="5" fill="#0004"/>
  if look % 17 < 4 {
    <path d="M11 -17q5 -20 1 -36" fill="none" stroke="#fff6"/>
    <ellipse cx="12" cy="-62" rx="9" ry="11" fill={coats[(look + 4) % coats.size]}/>
    <path d="M8 -64q0 -4 3 -5" fill="none" stroke="#fff8" stroke-width="2"/>
    <g transform="scale(0.68)"><Person look={look}/></g>
  } else {
    <g transform="scale({if look % 13 < 6 { -1 } else { 1 }} 1)">
      <Person look={look}/>
      if look % 17 == 4 {
        <path d="M15 -22v-14" stroke="#eee" stroke-width="2"/>
        <circle cx="15" cy="-41" r="8" fill="#f3b1d0"/>
      } else if look % 17 == 5 {
        <path d="M11 -32h9l-4.5 12z" fill="#d9a55b"/>
        <circle cx="15.5" cy="-34" r="5" fill="#bfe8cf"/>
      }
    </g>
  }
}

// A person stands on the origin.
pub view Person(look: Int, is_glum: Bool = false) {
  live coat = coats[look % coats.size]

  <path
    d="M-5 -20v17h-1M5 -20v17h2"
    fill="none"
    stroke={trousers[look % trousers.size]}
    stroke-width="7"
  />
  <path d="M-10 -40l-5 14M10 -40l5 14" stroke={@coat} stroke-width="6"/>
  <path d="M-15 -23h0M15 -23h0" stroke={skins[look % skins.size]} stroke-width="6"/>
  if look % 19 < 7 {
    <path d="M-14 -13l4 -26q1 -7 10 -7t10 7l4 26z" fill={@coat}/>
    <path d="M-10 -29h20" stroke="#0003" stroke-width="3"/>
  } else {
    <path d="M-11 -18v-20q0 -8 11 -8t11 8v20z" fill={@coat}/>
    <path
      d={if look % 19 < 12 { "M-10 -37h20m-20 7h20m-20 7h20" } else { "M1 -43v24" }}
      stroke="#fff5"
      stroke-width="2"
    />
  }
  <g transform="translate(0 -55)"><Head look={look} is_glum={is_glum}/></g>
}

view Head(look: Int, is_glum: Bool) {
  live hair = hairs[look % hairs.size]
  live hairdo = look % 8

  match @hairdo {
    0 => <circle cy="-4" r="15" fill={@hair}/>
    1 | 2 => <path d="M-13 13V-1a13 13 0 0 1 26 0v14z" fill={@hair}/>
    3 => <circle cx="-3" cy="-14" r="6" fill={@hair}/>
    else => <circle cy="-2" r="12" fill={@hair}/>
  }
  <circle r="11" fill={skins[look % skins.size]}/>
  match @hairdo {
    4 => <path d="M-12 -4a12 11 0 0 1 24 -2l6 2z" fill={coats[(look + 2) % coats.size]}/>
    5 => <path d="M-17 -5l7 -3l2 -10h16l2 10l7 3z" fill="#c9a566"/>
    else => <path d="M-11.5 0a11.5 12 0 0 1 23 -1q-6 -2 -9 -7q-5 7 -14 8" fill={@hair}/>
  }
  <path d="M-3 0v1M5 0v1" stroke="#241c2c" stroke-width="2.4"/>
  <path
    d={if is_glum { "M-2 7q3 -3 6 0" } else { "M-2 5q3 3 6 0" }}
    fill="none"
    stroke="#4a2028"
    stroke-width="1.4"
  />
}

pub view Litter(look: Int) {
  match look % 7 {
    0 | 1 => <g transform="translate(0 8) scale({if look % 2 == 0 { -1 } else { 1 }} 1)">
      <Pigeon/>
    </g>
    // A dropped ticket.
    2 => <path d="M-9 -2l16 -5l3 9l-16 5z" fill="#b87a6a"/>
    // Spilled popcorn.
    3 => <path d="M-8 2h0m7 -7h0m3 10h0m7 -5h0" stroke="#cfc39c" stroke-width="4"/>
    // Weeds.
    4 => <path d="M0 6l-6 -9M0 6V-6M0 6l7 -8" stroke="#4f7d62" stroke-width="2.5"/>
    // Fallen leaves.
    else => <path d="M-10 4q2 -10 11 -7q-2 9 -11 7M4 9q1 -7 9 -6q-2 7 -9 6" fill="#96703f"/>
  }
}

pub view Pigeon() {
  <path d="M-1 -4v4m4 -4v4" stroke="#d98a7a" stroke-width="1.5"/>
  <path d="M-14 -11l14 -3q1 -8 6 -7q5 1 3 8q1 10 -9 10q-8 0 -14 -8" fill="#9a9dbb"/>
  <path d="M-9 -10l12 -2q0 7 -12 2" fill="#6f7295"/>
  <path d="M9 -18l4 1.5l-4 1z" fill="#e8b04a"/>
  <circle cx="6.5" cy="-17.5" r="1" fill="#241c2c"/>
}
