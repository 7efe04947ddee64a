// The bar below the street, where someone speaks and the player's buttons are.
import ../art/people { Person }
import ../art/stalls { Keeper }
import ../state/session
import ../story/speech { Speech, color_of, request_of, rule_of_calls, speakers_of, speech_for }
import ./bar_buttons { BarButtons }

const organizer_look = 13

pub view Talk() {
  live said = speech_for(session.game)
  live is_waiting = session.game.is_waiting_for_lights()
  live is_time_for_calls = not session.fair.calls.is_empty()
    and session.game.are_errands_and_socket_done()
    and not session.game.is_won

  <section class="talk" class.tall={@is_time_for_calls} aria-label="Conversation">
    <Portrait said={@said}/>
    <div class="speech">
      <div role="status">
        <h2>{speakers_of(session.fair, @said)}</h2>
        <p class="words">{@said.words}</p>
        if @is_waiting {
          <p class="hint waiting">
            if session.game.are_jobs_done() {
              "Every job is done, but a plug is still out. Plug back in to win."
            } else {
              "A repair call is waiting, but a plug is still out. Plug back in to take it."
            }
          </p>
        }
        if session.game.open_call is some(call) {
          <p class="hint call">{request_of(session.game, call)}</p>
        }
      </div>
      <p class="hint">
        if session.game.open_call is not none {
          "{rule_of_calls} "
        } else if not @is_waiting {
          if session.game.held is none {
            "Drag to look around. Click any stall to pick up its cord."
          } else {
            "Drag to follow the cord, then click its plug. Click the cord to mark your place. "
          }
        }
        if session.game.held is some(held) and not session.game.is_won {
          "Clicking another {color_of(session.fair, held)} cord can cost a hint."
        }
      </p>
    </div>
    <div class="bar-buttons" tabindex="-1"><BarButtons/></div>
  </section>
}

view Portrait(said: Speech) {
  <svg class="portrait" viewBox="-22 -76 44 44" aria-hidden="true">
    if session.fair.appliance(said.speaker) is some(appliance) {
      <Keeper appliance={appliance} is_live={session.power[said.speaker] or said.is_glad_anyway}/>
    } else {
      <Person look={organizer_look}/>
    }
  </svg>
}
