// What's in the sky once the player has won, and can stand back to see the whole fair.
import ../state/session
import ../state/viewport

// Each burst's place, in percent of the sky, and its color.
const bursts: List<(Int, Int, Literal)> = [
  (9, 45, "#ff8a2b"), (22, 22, "#4db2ff"), (26, 68, "#ff6fae"),
  (74, 30, "#56d884"), (81, 72, "#ffe14d"), (92, 38, "#ff6fae"),
]

pub view Finale() {
  live stars = session.game.stars()
  live sky_height = max(-viewport.camera.corner().y * viewport.camera.scale(), 0.0)

  <div class="finale" style.height="{@sky_height}px">
    if not session.power.has(false) {
      for i, (x, y, color) in bursts key i {
        <svg
          class="burst"
          viewBox="-50 -50 100 100"
          aria-hidden="true"
          style.left="{x}%"
          style.top="{y}%"
          style.animation-delay="{i * -830}ms"
          fill="none"
          stroke={color}
        >
          <circle r="44" pathLength="18" stroke-dasharray="0 1" stroke-width="4"/>
          <circle
            r="27"
            pathLength="18"
            stroke-dasharray="0.16 0.84"
            stroke-width="22"
            stroke-linecap="butt"
          />
          <circle r="9" pathLength="9" stroke-dasharray="0 1" stroke-width="2.5" stroke="#fff"/>
        </svg>
      }
    }
    <div class="verdict">
      <h2>"{session.evening.title} is saved!"</h2>
      <p class="stars" role="img" aria-label="{@stars} of 3 stars">
        {"★".repeat(@stars)}{"☆".repeat(3 - @stars)}
      </p>
      <p>{verdict(@stars)}</p>
    </div>
  </div>
}

table verdict(stars: Int) -> Str {
  3    => "Not one wrong plug, and not one hint."
  2    => "For the third star, use no hints and pull no wrong plugs."
  else => "You got there in the end, and that's what counts."
}
