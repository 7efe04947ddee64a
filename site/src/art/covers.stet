// The things that cords vanish under, and the poles that they climb.
import ../rules/cast { Cover }
import ../rules/fair { poles_of }
import ../rules/grid { Plot }
import ../shapes/curves { pole_rise }
import ../shapes/point { cell_size }
import ./people { Person, Pigeon, look_of }
import ./placing { at_corner }

const cloths: List<Literal> = ["#b8484f", "#357f86", "#6f58a8", "#b07a2f"]

// An <svg> clips what's in it, so no drawing can hide a cord outside its plot.
pub view CoverDrawing(cover: Cover, plot: Plot) {
  live look = look_of(plot.middle())
  live cloth = cloths[@look % cloths.size]

  <svg
    class="cover"
    x={plot.x * cell_size}
    y={plot.y * cell_size}
    width={plot.width * cell_size}
    height={plot.height * cell_size}
  >
    match cover {
      :trestle => <Trestle cloth={@cloth}/>
      :rug => <Rug cloth={@cloth}/>
      :dog => <Dog/>
      :tree => <Tree/>
      :huddle => <Huddle look={@look}/>
      :van => <Van paint={@cloth}/>
      :hay => <Hay/>
      :parasol => <Parasol cloth={@cloth}/>
      :crates => <Crates/>
    }
  </svg>
}

view Trestle(cloth: Literal) {
  <rect y="62" width="160" height="34" rx="12" fill="#0005"/>
  <path d="M16 70v20M144 70v20" stroke="#7a5536" stroke-width="7"/>
  <path d="M2 12q0 -6 6 -6h144q6 0 6 6v62{"q-13 10 -26 0".repeat(6)}z" fill="#eadfc8"/>
  <path
    d="M15 6v72m26 0V6m26 0v72m26 0V6m26 0v72m26 0V6"
    stroke={cloth}
    stroke-width="12"
    stroke-linecap="butt"
    opacity="0.5"
  />
  <path
    d="M2 20h156M2 44h156M2 66h156"
    stroke={cloth}
    stroke-width="11"
    stroke-linecap="butt"
    opacity="0.5"
  />
  <path d="M2 56h156v18{"q-13 10 -26 0".repeat(6)}z" fill="#0003"/>

  // A cake, a pie and two jars of jam.
  <path d="M15 40a23 9 0 1 0 0 -0.1M70 38a21 11 0 1 0 0 -0.1" fill="#fff"/>
  <rect x="22" y="20" width="32" height="22" rx="5" fill="#7a4530"/>
  <path d="M22 28v-5q0 -6 16 -6t16 6v5q-4 5 -8 0q-4 6 -8 0q-4 5 -8 0q-4 6 -8 0" fill="#f7bfd2"/>
  <circle cx="38" cy="16" r="4" fill="#d1303f"/>
  <ellipse cx="91" cy="36" rx="16" ry="9" fill="#8f2f47" stroke="#d9a55b" stroke-width="4"/>
  <path d="M84 29v14m14 0V29m-21 7h28" stroke="#d9a55b" stroke-width="3"/>
  <path d="M120 18h14v17h-14zM136 30h14v17h-14z" fill="#a3273f"/>
  <path d="M120 17h14M136 29h14" stroke="#f4d58d" stroke-width="5"/>
}

view Rug(cloth: Literal) {
  <path
    d="M6 7v116M154 7v116"
    stroke="#d8cba8"
    stroke-width="10"
    stroke-dasharray="2 4"
    stroke-linecap="butt"
  />
  <rect x="9" y="3" width="142" height="122" rx="3" fill={cloth}/>
  <rect x="20" y="14" width="120" height="100" fill="#0003" stroke="#e3c88c" stroke-width="3"/>
  <rect
    x="29"
    y="23"
    width="102"
    height="82"
    fill="none"
    stroke="#e3c88c"
    stroke-width="4"
    stroke-dasharray="0 9.2"
  />
  <path d="M80 30l42 34l-42 34l-42 -34z" fill={cloth} stroke="#e3c88c" stroke-width="3"/>

  // A cat has found the warm spot.
  <path d="M100 72q10 14 -20 13" fill="none" stroke="#272238" stroke-width="7"/>
  <ellipse cx="84" cy="65" rx="21" ry="15" fill="#272238"/>
  <path d="M53 68l1 -19l8 7h7l8 -7l1 19q-2 11 -12.5 11T53 68" fill="#352f4a"/>
  <path d="M57 67q3 3 6 0m5 0q3 3 6 0" fill="none" stroke="#e3c88c" stroke-width="1.5"/>
}

view Dog() {
  <ellipse cx="64" cy="54" rx="62" ry="10" fill="#0004"/>
  <path d="M108 44q16 -2 14 -24" fill="none" stroke="#a86a3a" stroke-width="9"/>
  <path d="M30 57q-6 -50 40 -53q46 -2 46 38q0 15 -16 15z" fill="#ecdcc0"/>
  <path d="M56 6q34 -8 50 12q-6 20 -28 16T56 6" fill="#b8763f"/>
  <path d="M8 56h32M80 56h22" stroke="#fff3dc" stroke-width="10"/>
  <ellipse cx="31" cy="33" rx="22" ry="21" fill="#c9884d"/>
  <ellipse cx="23" cy="43" rx="17" ry="11" fill="#fff3dc"/>
  <path d="M38 14q20 2 17 32q-16 2 -17 -32" fill="#6b4028"/>
  <ellipse cx="10" cy="39" rx="5" ry="4" fill="#241c2c"/>
  <path d="M22 28q5 4 10 0M16 48q8 3 14 -2" fill="none" stroke="#241c2c" stroke-width="2"/>
  <text x="11" y="13" class="lettering" font-size="12" fill="#d8d4f0">"z z"</text>
}

view Tree() {
  <ellipse cx="80" cy="148" rx="58" ry="11" fill="#0004"/>
  <path d="M66 153q8 -14 5 -44h18q-3 30 7 44z" fill="#5e4030"/>
  <path
    d="M34 92h0M126 92h0M80 100h0M42 50h0M118 50h0M80 34v30"
    stroke="#28574a"
    stroke-width="66"
  />
  <path d="M32 82h0M120 80h0M76 86h0M44 46h0M112 44h0M78 28v24" stroke="#35705a" stroke-width="46"/>
  <path
    d="M30 44q8 -10 16 0M68 22q8 -10 16 0M98 60q8 -10 16 0M52 80q8 -10 16 0"
    fill="none"
    stroke="#54946f"
    stroke-width="4"
  />
  <path d="M28 96h0M62 52h0M108 34h0M130 84h0M90 100h0" stroke="#d9584a" stroke-width="10"/>
}

view Huddle(look: Int) {
  <ellipse cx="64" cy="80" rx="64" ry="16" fill="#0004"/>
  for i, (x, y) in [(20, 76), (49, 75), (78, 75), (108, 76), (34, 93), (64, 94), (94, 93)] key i {
    <g transform="translate({x} {y}) scale({if x > 64 { -1 } else { 1 }} 1)">
      <Person look={look + i * 31}/>
    </g>
  }
}

view Van(paint: Literal) {
  <rect y="98" width="224" height="30" rx="15" fill="#0005"/>
  <path d="M4 24q0 -21 22 -21h146q22 0 30 20l18 40v36q0 8 -8 8H12q-8 0 -8 -8z" fill="#e3dac6"/>
  <path d="M4 63h216v36q0 8 -8 8H12q-8 0 -8 -8z" fill={paint}/>
  <path d="M8 20h190M152 24v80" stroke="#0002" stroke-width="3"/>
  <path d="M160 28h34l13 30h-47z" fill="#2f3560"/>
  <text x="78" y="50" class="lettering" font-size="19" fill={paint}>"Watt & Sons"</text>
  <text x="78" y="80" class="lettering" font-size="10" fill="#fff3dc">"WE DIDN'T DO THIS"</text>
  <path d="M160 72h10M215 74v6" stroke="#f4d58d" stroke-width="5"/>
  <path d="M48 106h0M178 106h0" stroke="#201c33" stroke-width="38"/>
  <path d="M48 106h0M178 106h0" stroke="#b9b4c4" stroke-width="16"/>
}

view Hay() {
  <rect y="76" width="128" height="20" rx="10" fill="#0004"/>
  for i, (x, y) in [(4, 14), (62, 3), (1, 44), (65, 44)] key i {
    <g transform="translate({x} {y})">
      <rect width="62" height="46" rx="7" fill="#b88c3a" stroke="#7d5a24" stroke-width="2"/>
      <rect x="1" y="1" width="60" height="17" rx="6" fill="#dbb455"/>
      <path d="M6 26h8m10 8h12m12 -7h8M26 9h10M7 38h6" stroke="#f0d483" stroke-width="2"/>
      <path d="M18 1v44M43 1v44" stroke="#7d5a24" stroke-width="2"/>
    </g>
  }
}

view Parasol(cloth: Literal) {
  <circle cx="64" cy="67" r="61" fill="#0004"/>
  for panel in 0..8 {
    <path
      d="M0 0L-23.5 -57Q0 -53 23.5 -57z"
      transform="translate(64 62) rotate({panel * 45})"
      fill={if panel % 2 == 0 { cloth } else { "#eadfc8" }}
    />
  }
  <path d="M64 62l57 -23q-4 23 0 46q-20 14 -34 34q-23 -4 -46 0z" fill="#0002"/>
  <circle cx="64" cy="62" r="6" fill="#7a5536"/>
}

view Crates() {
  <rect y="78" width="96" height="18" rx="9" fill="#0004"/>
  for i, (x, y) in [(3, 12), (47, 12), (1, 52), (49, 52)] key i {
    <g transform="translate({x} {y})">
      <path
        d="M8 -1h0m10 -3h0m10 2h0m10 0h0"
        stroke={if i % 3 == 0 { "#d9584a" } else { "#9cc257" }}
        stroke-width="13"
      />
      <rect width="46" height="39" rx="2" fill="#a3764a" stroke="#5e4030" stroke-width="2"/>
      <path d="M0 13h46M0 26h46M7 0v39M39 0v39" stroke="#5e4030" stroke-width="1.5"/>
    </g>
  }
}

pub view Poles(span: Plot) {
  live foot = span.height * cell_size - 18
  live top = F64(cell_size / 2) - pole_rise - 8.0

  <g transform={at_corner(span)}>
    for pole in poles_of(span) key pole.x {
      x = (pole.x - span.x) * cell_size + cell_size / 2
      <ellipse cx={x} cy={@foot} rx="17" ry="7" fill="#0005"/>
      <path d="M{x} {@foot}V{@top}m-14 12h28" stroke="#3d2a22" stroke-width="13"/>
      <path d="M{x} {@foot}V{@top}m-14 12h28" stroke="#a3764a" stroke-width="9"/>
    }
    <g transform="translate({cell_size / 2} {@top - 5.0})"><Pigeon/></g>
  </g>
}
