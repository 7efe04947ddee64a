// The machines in the booths. Each stands on the origin, and is at most 100 wide and 76 high.
import ../rules/cast { Appliance }

const candy: List<Literal> = ["#ff6f91", "#ffd45e", "#5ed6c0", "#a98bf5"]

pub view Machine(appliance: Appliance) {
  match appliance {
    :popcorn => <Popcorn/>
    :lemonade => <Lemonade/>
    :fortunes => <CrystalBall/>
    :ice_cream => <IceCream/>
    :cotton_candy => <CottonCandy/>
    :ducks => <Ducks/>
    :coffee => <Coffee/>
    :prizes => <PrizeWheel/>
    :hot_dogs => <HotDogs/>
    :lava_lamps => <LavaLamps/>
    :robot => <Robot/>
    :doughnuts => <Doughnuts/>
    :bubbles => <Bubbles/>
    :carousel | :castle | :wheel | :band | :tube_man => return
  }
}

view Popcorn() {
  <rect x="-28" y="-58" width="56" height="52" fill="#ffd98a88" stroke="#d9414e" stroke-width="4"/>
  for i in 0..5 {
    <circle
      class="hop lit-only"
      style.animation-delay="{i * -170}ms"
      cx={i * 10 - 20}
      cy="-22"
      r="4"
      fill="#fffbe8"
    />
  }
  <path d="M-20 -15h0m10 -4h0m10 3h0m10 -4h0m10 5h0M-20 -11h40" stroke="#fff1c0" stroke-width="13"/>
  <path d="M-33 -56l8 -13h50l8 13zM-32 0v-10h64V0z" fill="#e84a57"/>
  <path d="M39 -22h0m7 0h0" stroke="#fff1c0" stroke-width="9"/>
  <path d="M34 -20h17L48 0H37z" fill="#fff"/>
  <path d="M39 -19l1 18m5 0l1 -18" stroke="#d9414e" stroke-width="2.5"/>
}

view Lemonade() {
  <rect x="-32" y="-66" width="48" height="54" rx="8" fill="#ffffff55"/>
  <rect x="-29" y="-54" width="42" height="40" rx="6" fill="#ffe45e"/>
  <g class="spin">
    <circle cx="-8" cy="-34" r="13" fill="#ffd21f" stroke="#fffbe8" stroke-width="3"/>
    <path d="M-20 -34h24M-14 -44l12 20M-2 -44l-12 20" stroke="#fffbe8" stroke-width="2"/>
  </g>
  <path d="M-30 -67h44M-30 -6h44" stroke="#5aa86a" stroke-width="11"/>
  <path d="M37 -20l4 -17" stroke="#ff6f91" stroke-width="3"/>
  <path d="M26 -26h20L43 0H29z" fill="#fff1a0"/>
}

view CrystalBall() {
  <circle class="pulse lit-only" cy="-38" r="35" fill="#b9f0ff44"/>
  <circle cy="-38" r="26" fill="#9fd8ff"/>
  <path
    class="spin lit-only"
    d="M0 -55q2 15 17 17q-15 2 -17 17q-2 -15 -17 -17q15 -2 17 -17"
    fill="#fff"
  />
  <path d="M-18 -44q3 -11 13 -13" fill="none" stroke="#fffa" stroke-width="3"/>
  <path d="M-24 0l8 -16h32l8 16z" fill="#f2c14e"/>
}

view IceCream() {
  for i in 0..3 {
    x = i * 30 - 30
    <path d="M{x - 10} -40h20l-10 30z" fill="#e0a85e"/>
    <circle class="sags" cx={x} cy="-49" r="13" fill={candy[i]}/>
  }
  <rect x="-47" y="-20" width="94" height="20" rx="4" fill="#d6f1fa"/>
  <path d="M-7 -10H7M-4 -16l8 12M4 -16l-8 12" class="spin" stroke="#3d7fd1" stroke-width="2"/>
}

view CottonCandy() {
  <g class="sway">
    <path d="M0 -14v-24" stroke="#fff" stroke-width="3"/>
    <path d="M-13 -46h0M13 -46h0M0 -57v14" stroke="#ffb3d6" stroke-width="29"/>
    <path d="M-16 -46q14 8 28 -6" fill="none" stroke="#fff8" stroke-width="3"/>
  </g>
  <path d="M-40 -22h80Q38 0 22 0h-44q-16 0 -18 -22" fill="#c5cbdb"/>
}

view Ducks() {
  for i in 0..3 {
    <g transform="translate({i * 31 - 32} -22)">
      <g class="bob" style.animation-delay="{i * -300}ms">
        <path d="M-13 -12l12 1q-4 -13 6 -13t5 13q6 13 -10 13q-13 0 -13 -14" fill="#ffd83d"/>
        <path d="M11 -19l6 2l-6 3z" fill="#f07a2b"/>
        <circle cx="7" cy="-19" r="1.4" fill="#241c2c"/>
      </g>
    </g>
  }
  <path d="M-48 -22h96L44 0h-88z" fill="#4db2e8"/>
  <path d="M-40 -12{"q5 6 10 0".repeat(8)}" fill="none" stroke="#d6f1fa" stroke-width="2"/>
}

view Coffee() {
  <path d="M-36 0v-58h72V0H26v-34h-52V0z" fill="#c5cbdb"/>
  <path d="M-34 -60h68" stroke="#b8663a" stroke-width="11"/>
  <path d="M-20 -45h0M0 -45h0M20 -45h0M0 -34v4" stroke="#35203f" stroke-width="9"/>
  <path class="lit-only" d="M0 -27v12" stroke="#c98a52" stroke-width="3"/>
  <path d="M-11 -16h22q0 16 -11 16t-11 -16" fill="#fff"/>
  <g transform="translate(0 24)"><Steam/></g>
}

view Steam() {
  <path
    class="rise lit-only"
    d="M-16 -38q-5 -6 0 -11t0 -11M16 -38q-5 -6 0 -11t0 -11"
    fill="none"
    stroke="#fffa"
    stroke-width="3"
  />
}

view PrizeWheel() {
  <path d="M-16 0L0 -38L16 0z" fill="#c99a62"/>
  <g transform="translate(0 -39)">
    <g class="spin">
      <circle r="33" fill="#fff3dc"/>
      for i in 0..8 {
        <path
          d="M0 0V-29A29 29 0 0 1 20.5 -20.5z"
          transform="rotate({i * 45})"
          fill={candy[i % 4]}
        />
      }
    </g>
    <path d="M26 0l14 -6v12z" fill="#d9414e"/>
    <circle r="4" fill="#35203f"/>
  </g>
}

view HotDogs() {
  <Steam/>
  <rect x="-46" y="-14" width="92" height="14" rx="3" fill="#8a90a8"/>
  <path class="lit-only" d="M-36 -7h72" stroke="#ff7a3b" stroke-width="4" stroke-dasharray="5 8"/>
  <path d="M-36 -31h72" stroke="#c2452f" stroke-width="14"/>
  <path d="M-28 -21h56" stroke="#e8b468" stroke-width="14"/>
  <path d="M-28 -32{"l7 -4l7 4".repeat(4)}" fill="none" stroke="#ffe45e" stroke-width="2.5"/>
}

view LavaLamps() {
  for i in 0..3 {
    <g transform="translate({i * 32 - 32} 0)">
      <path d="M-5 -70h10l8 52l-6 9l5 9h-24l5 -9l-6 -9z" fill="#c5cbdb"/>
      <path d="M-6 -62h12l7 44h-26z" fill={candy[i + 1]}/>
      <ellipse
        class="hop slowly"
        style.animation-delay="{i * -900}ms"
        cy="-26"
        rx="5"
        ry="7"
        fill="#f0457a"
      />
    </g>
  }
}

view Robot() {
  <path d="M-8 -16v13M8 -16v13" stroke="#8a90a8" stroke-width="8"/>
  <g class="sway">
    <path d="M-16 -34h-13v-14M16 -34h13v14M0 -62v-8" fill="none" stroke="#8a90a8" stroke-width="5"/>
    <path d="M-17 -41h34v27h-34zM-14 -64h28v20h-28z" fill="#c5cbdb"/>
    <path d="M-6 -55h0M6 -55h0" stroke="#35203f" stroke-width="8"/>
    <path
      class="lit-only"
      d="M-6 -55h0M6 -55h0M-8 -28H8M0 -72h0"
      stroke="#2ff0c8"
      stroke-width="6"
    />
  </g>
}

view Doughnuts() {
  for i, (x, y) in [(-28, -27), (0, -27), (28, -27), (0, -54)] key i {
    <g class="bob" style.animation-delay="{i * -250}ms" fill="none">
      <circle cx={x} cy={y} r="9" stroke="#e0a85e" stroke-width="10"/>
      <circle cx={x} cy={y} r="8" stroke={candy[i]} stroke-width="6.5"/>
      <circle cx={x} cy={y} r="8" stroke="#fff" stroke-width="2" stroke-dasharray="1 6"/>
    </g>
  }
  <rect x="-47" y="-16" width="94" height="16" rx="3" fill="#c5cbdb"/>
}

view Bubbles() {
  for i in 0..5 {
    <circle
      class="rise lit-only"
      style.animation-delay="{i * -700}ms"
      cx={i * 17 - 34}
      cy="-46"
      r={6 + i % 3 * 2}
      fill="#b9f0ff33"
      stroke="#d6f1fa"
      stroke-width="1.5"
    />
  }
  <rect x="-28" y="-34" width="56" height="34" rx="8" fill="#5ed6c0"/>
  <circle cy="-17" r="13" fill="#35203f"/>
  <path class="spin" d="M-9 -17H9M0 -26v18" stroke="#fff3dc" stroke-width="4"/>
}
