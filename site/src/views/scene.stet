// The picture of the whole fair, from the ground up.
import ../art/backdrop { Backdrop }
import ../art/cords { Cords, Plug, Socket, Strip, Tape }
import ../art/covers { CoverDrawing, Poles }
import ../art/people { Litter, Visitor, look_of }
import ../art/placing { at_center }
import ../art/stalls { Stall }
import ../shapes/point { middle_of, street_size }
import ../state/session
import ../state/viewport

// The stalls have a layer to themselves, so that their motion doesn't repaint everything else.
pub view Scene() {
  live box = "0 0 {street_size(session.fair.ground).written()}"

  <svg class="scene" viewBox={@box} aria-hidden="true">
    <Backdrop ground={session.fair.ground}/>
    <PoolsOfLight/>
    <Crowd/>
    for i, span in session.fair.spans key i { <Poles span={span}/> }
  </svg>
  <svg class="scene" style.will-change="transform" viewBox={@box} aria-hidden="true"><Stalls/></svg>
  <svg class="scene" id="tangle" viewBox={@box} aria-hidden="true">
    if session.game.held is some(held) {
      <path
        class="followed cord-{session.fair.cord(held).color.name}"
        d={session.curves[held].path(0, max(session.game.places[held], 2))}
      />
    }
    <Cords fair={session.fair} curves={session.curves}/>
    for node, is_traced in session.game.is_traced key node {
      if is_traced { <Tape pieces={session.tape[node]} data-tape={node}/> }
    }
    <Outlets/>
    // The crowd and the stalls are below the cords, so only a cover can hide one.
    for i, cover in session.fair.covers key i {
      <CoverDrawing cover={cover} plot={session.fair.tangle.covers[i]}/>
    }
    if session.game.held is some(held) {
      place = session.curves[held].point_at(session.game.places[held])
      <circle class="place" cx={place.x} cy={place.y} r="19"/>
    }
  </svg>
}

view PoolsOfLight() {
  <radialGradient id="lamplight">
    <stop offset="0.25" stop-color="#ffb44d" stop-opacity="0.5"/>
    <stop offset="1" stop-color="#ff8a4d" stop-opacity="0"/>
  </radialGradient>
  for node, fixture in session.fair.fixtures key node {
    if fixture.role is not :appliance(_) or not session.power[node] { continue }
    middle = middle_of(fixture.plot)
    <ellipse cx={middle.x} cy={middle.y + 50.0} rx="290" ry="240" fill="url(#lamplight)"/>
  }
}

view Stalls() {
  for node, fixture in session.fair.fixtures key node {
    :appliance(appliance) = fixture.role else continue
    is_in_view = viewport.camera.sees(middle_of(fixture.plot), 128.0)
    <Stall
      appliance={appliance}
      plot={fixture.plot}
      is_live={session.power[node]}
      is_in_view={is_in_view}
      is_faulty={session.game.is_called(node)}
    />
  }
}

view Crowd() {
  for i, cell in session.fair.crowd.litter key i {
    <g transform={at_center(cell)}><Litter look={look_of(cell)}/></g>
  }
  for i, cell in session.fair.crowd.people key i {
    <g transform="{at_center(cell)} translate(0 16)"><Visitor look={look_of(cell)}/></g>
  }
}

view Outlets() {
  for node, fixture in session.fair.fixtures key node {
    match fixture.role {
      :the_socket => <Socket plot={fixture.plot}/>
      :strip(letter) => <Strip plot={fixture.plot} letter={letter} is_live={session.power[node]}/>
      :appliance(_) => continue
    }
  }
  for node in 1..session.fair.fixtures.size {
    <Plug
      cord={session.fair.cord(node)}
      is_out={session.game.plugs[node] == :out}
      data-plug={node}
    />
  }
}
