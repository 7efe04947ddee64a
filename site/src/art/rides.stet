// The attractions that don't fit in a booth. Each is drawn from the top left corner of its plot.
import ./people { Person }
import ./stalls { Bulbs }

const paints: List<Literal> = ["#e84a57", "#f2c14e", "#2fb5a3", "#9a78ea"]

pub view Carousel() {
  <ellipse cx="128" cy="212" rx="120" ry="22" fill="#e8cf9c"/>
  <path d="M8 212q120 44 240 0v24q-120 34 -240 0z" fill="#c23a4c"/>
  <rect x="104" y="90" width="48" height="120" rx="6" fill="#1f7f86"/>
  <path d="M116 112v80M140 112v80" stroke="#bfe8ef" stroke-width="12"/>
  for i in 0..5 {
    // A horse that's still stands at this offset, and the animation replaces it.
    <g class="circles" style.translate="{i * 47 - 94}px" style.animation-delay="{i * -1600}ms">
      <path d="M128 92V216" stroke="#f2c14e" stroke-width="3.5"/>
      <g transform="translate(128 {164 + i % 2 * 12})"><Horse number={i}/></g>
    </g>
  }
  for i in 0..8 {
    <path
      d="M128 18L{4 + i * 31} 84v10a15.5 13 0 0 0 31 0v-10z"
      fill={if i % 2 == 0 { "#e84a57" } else { "#fff3dc" }}
    />
  }
  <path d="M5 86H251" stroke="#d9a22e" stroke-width="11"/>
  <path d="M127 20V0l22 7l-19 6v7z" fill="#f2c14e"/>
  <Bulbs path="M13 86H244" spacing={23}/>
}

view Horse(number: Int) {
  <g class="bob" style.animation-delay="{number * -400}ms">
    <path d="M-12 4l-7 9v8M10 4l10 5l-3 9" fill="none" stroke="#e4dccb" stroke-width="5"/>
    <path d="M-15 -4q-10 -2 -10 11M7 -8l5 -16" fill="none" stroke="#c9752f" stroke-width="6"/>
    <path d="M-10 0H9" stroke="#fffaf0" stroke-width="17"/>
    <path d="M10 -3l6 -17l8 6" fill="none" stroke="#fffaf0" stroke-width="9"/>
    <path d="M-8 -9H6v7q-7 8 -14 0z" fill={paints[number % 4]}/>
    <circle cx="18" cy="-20" r="1.4" fill="#241c2c"/>
  </g>
}

pub view FerrisWheel() {
  <g transform="translate(128 104)">
    <g class="turns">
      <circle r="92" fill="none" stroke="#f0e4cf" stroke-width="4"/>
      <circle r="56" fill="none" stroke="#e0609a" stroke-width="3"/>
      for i in 0..8 {
        <g transform="rotate({i * 45})">
          <path d="M0 0H92" stroke="#f0e4cf" stroke-width="3"/>
          <Bulbs path="M34 0H80" spacing={22}/>
          <g transform="translate(92 0) rotate({i * -45})">
            <g class="turns backward">
              <path d="M-12 4v12M12 4v12" stroke="#f0e4cf" stroke-width="2"/>
              <circle cy="12" r="5" fill="#e8b48c"/>
              <path d="M-16 5q16 -18 32 0zM-16 15h32q0 14 -16 14t-16 -14" fill={paints[i % 4]}/>
            </g>
          </g>
        </g>
      }
    </g>
    <path d="M-54 126L0 0L54 126" fill="none" stroke="#3d7fd1" stroke-width="9"/>
    <circle r="12" fill="#f2c14e"/>
  </g>
  <rect x="16" y="226" width="224" height="26" rx="6" fill="#2d5fa3"/>
}

pub view Castle() {
  <g class="sags">
    <path d="M40 204V74{"h18v14h17v-14".repeat(5)}v130z" fill="#f2c14e"/>
    <path d="M76 204v-56a52 46 0 0 1 104 0v56z" fill="#b8452f"/>
    for x in [36, 220] {
      <rect x={x - 25} y="60" width="50" height="146" rx="20" fill="#e84a57"/>
      <path
        d="M{x - 24} 108{"q24 10 48 0m-48 32".repeat(3)}"
        fill="none"
        stroke="#0002"
        stroke-width="3"
      />
      <path d="M{x - 30} 72L{x} 12l30 60q-30 12 -60 0" fill="#3d8fe0"/>
    }
  </g>
  for i in 0..3 {
    <g transform="translate({98 + i * 30} 200) scale(0.75)">
      <g class="hop" style.animation-delay="{i * -290}ms"><Person look={i * 43 + 9}/></g>
    </g>
  }
  <rect x="4" y="196" width="248" height="56" rx="24" fill="#3d8fe0"/>
  <Bulbs path="M24 206H234" spacing={26}/>
}

pub view Band() {
  <path d="M10 206V122a118 112 0 0 1 236 0v84z" fill="#35205a" stroke="#9a78ea" stroke-width="9"/>
  <path class="lit-only sway slowly" d="M128 18L56 204h64zM128 18l10 186h64z" fill="#fff3b033"/>
  <Bulbs path="M10 122a118 112 0 0 1 236 0" spacing={24}/>
  for x in [38, 218] {
    <rect x={x - 20} y="128" width="40" height="78" rx="4" fill="#17142b"/>
    for y in [149, 184] {
      <circle class="pulse" cx={x} cy={y} r="11" fill="#35314f" stroke="#8a90a8" stroke-width="4"/>
    }
  }
  for i in 0..3 {
    <g transform="translate({84 + i * 43} 204) scale(1.15)">
      <g class="bob" style.animation-delay="{i * -400}ms">
        <Person look={i * 29 + 8}/>
        <path d="M-4 -25l24 -13" stroke="#e8cf9c" stroke-width="3.5"/>
        <path d="M-7 -24l6 -3" stroke={paints[i]} stroke-width="14"/>
      </g>
    </g>
  }
  <path
    class="rise lit-only"
    d="M96 100a4 3 0 1 1 0 -1V82l14 -3v17a4 3 0 1 1 0 -1M158 96a4 3 0 1 1 0 -1V78l7 5"
    fill="none"
    stroke="#ffe9a8"
    stroke-width="3"
  />
  <rect x="2" y="204" width="252" height="48" rx="5" fill="#7a4f38"/>
  <path d="M5 207H251" stroke="#c99a62" stroke-width="8"/>
}

pub view TubeMan() {
  <g class="sags">
    <g class="sway">
      <path d="M96 152V84" stroke="#ff5a5f" stroke-width="30"/>
      <g class="sway" style.animation-delay="-200ms">
        <path d="M44 36q10 36 52 32t52 -32" fill="none" stroke="#ffd45e" stroke-width="13"/>
        <path d="M88 18l-6 -12M96 16V3M104 18l6 -12" stroke="#ffd45e" stroke-width="5"/>
        <path d="M96 88V30" stroke="#ff5a5f" stroke-width="30"/>
        <path d="M89 33h0M103 33h0" stroke="#fff" stroke-width="11"/>
        <path d="M89 33h0M103 33h0M89 46q7 8 14 0" fill="none" stroke="#241c2c" stroke-width="4"/>
      </g>
    </g>
  </g>
  <rect x="72" y="148" width="88" height="40" rx="9" fill="#59607f"/>
  <circle cx="96" cy="168" r="15" fill="#17142b"/>
  <path class="spin" d="M85 168h22M96 157v22" stroke="#c5cbdb" stroke-width="5"/>
}
