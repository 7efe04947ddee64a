// A dialog that can clear the game. It opens above or below whatever opened it, so another press on
// that spot, however late, can only close it.
import page
import ./modal { Modal }

pub view DialogBeside(opener: Str, on.close, children: view(), ...dialog) {
  var room = room_beside(page.rect(opener))

  task follow_opener {
    await page.watch_rect(opener, box => @room = room_beside(box))
  }

  <Modal
    class="beside light"
    style.--above="{@room.above}px"
    style.--below="{@room.below}px"
    on.close={on.close()}
    ...
  >
    children()
  </Modal>
}

// How much of the window's height the dialog has to leave alone, at its top and at its foot.
data Room { above: F64 = 0.0, below: F64 = 0.0 }

fn room_beside(opener: page.Rect?) -> Room {
  box = opener else return Room {}
  height = F64(Window.size().1)
  (top, bottom) = (box.y.clamp(0.0, height), (box.y + box.height).clamp(0.0, height))
  if top > height - bottom { Room { below: height - top } } else { Room { above: bottom } }
}
