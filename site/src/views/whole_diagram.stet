// The diagram in front of all else, for choosing a call's plug when the notebook cuts it off.
import widgets/dialog { Dialog }
import ../rules/fair { Call }
import ../state/presses
import ../state/session
import ../story/speech { request_of, rule_of_calls }
import ./schematic { Schematic }

pub view WholeDiagram(call: Call, on.close) {
  <Dialog
    class="whole-diagram light"
    aria-label="The whole diagram"
    on.close={on.close()}
    on.pointerdown={presses.note_pointer(event)}
  >
    <div class="brief">
      <p class="request" role="status">{request_of(session.game, call)}</p>
      <p class="rule">{rule_of_calls}</p>
      // If a plug had the focus, a second Enter would pull it.
      <button autofocus on.click={on.close()}>"Close"</button>
    </div>
    <Schematic is_street_hidden on.pull={on.close()}/>
  </Dialog>
}
