// The picture of the whole fair, from the ground up.
import ../art/backdrop { Backdrop }
import ../art/cords { Cords, Plug, Socket, Strip }
import ../shapes/point { street_size }
import ../state/session

pub view Scene() {
  live ground = session.fair.ground

  <svg class="scene" viewBox="0 0 {street_size(@ground).written()}" aria-hidden="true">
    <Backdrop ground={@ground}/>
    <Cords fair={session.fair} curves={session.curves}/>
    <Outlets/>
  </svg>
}

view Outlets() {
  for node, fixture in session.fair.fixtures key node {
    match fixture.role {
      :the_socket => <Socket plot={fixture.plot}/>
      :strip(letter) => <Strip plot={fixture.plot} letter={letter} is_live={true}/>
      :appliance(_) => continue
    }
  }
  for node in 1..session.fair.fixtures.size {
    <Plug cord={session.fair.cord(node)} is_out={false}/>
  }
}
