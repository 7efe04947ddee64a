// Every dialog on the page is one of these, so that none can forget to report its presses.
import widgets/dialog { Dialog }
import ../state/presses

pub view Modal(on.close, children: view(), ...dialog) {
  <Dialog on.close={on.close()} on.pointerdown={presses.note_pointer(event)} ...>children()</Dialog>
}
