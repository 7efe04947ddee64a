// The diagram in front of all else, for choosing a call's plug when the notebook cuts it off.
import ../rules/fair { Call }
import ../state/session
import ../story/speech { request_of, rule_of_calls }
import ./modal { Modal }
import ./schematic { Schematic }

pub view WholeDiagram(call: Call, on.close) {
  <Modal class="whole-diagram light" aria-label="The whole diagram" on.close={on.close()}>
    <div class="brief">
      <p class="request" role="status">{request_of(session.game, call)}</p>
      <p class="rule">{rule_of_calls}</p>
      // If a plug had the focus, a second Enter would pull it.
      <button autofocus on.click={on.close()}>"Close"</button>
    </div>
    <Schematic is_street_hidden on.pull={on.close()}/>
  </Modal>
}
