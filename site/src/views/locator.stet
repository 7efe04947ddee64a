// A thumbnail of the street. It shows where the player is and which stalls are lit, but no cords.
import ../shapes/point { middle_of }
import ../state/session
import ../state/viewport

pub view Locator() {
  live corner = viewport.camera.corner()
  live patch = viewport.camera.patch()

  <svg class="locator" viewBox="0 0 {viewport.camera.street.written()}" aria-hidden="true">
    for node in session.fair.appliances() {
      middle = middle_of(session.fair.fixtures[node].plot)
      <circle cx={middle.x} cy={middle.y} r="100" class.lit={session.power[node]}/>
    }
    <rect x={@corner.x} y={@corner.y} width={@patch.x} height={@patch.y} rx="70"/>
  </svg>
}
