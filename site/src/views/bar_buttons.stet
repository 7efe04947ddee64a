// The buttons beside the speech. Which ones there are depends on how the game stands.
import icons
import page
import ../rules/fair { Call }
import ../state/player
import ../state/session
import ../state/viewport
import ../story/speech { next_job }
import ./bar_button { BarButton }
import ./going_on { GoingOn }
import ./whole_diagram { WholeDiagram }

pub view BarButtons() {
  live has_pulled = not session.game.pulled_plugs().is_empty()

  if @has_pulled {
    <BarButton
      label="Plug back in"
      icon={icons.plug}
      is_primary
      on.press={player.play(:push_all_back)}
    />
  } else if session.game.is_won {
    // Unless she holds a cord, the buttons stay put as the view draws back, which it may do by
    // itself.
    if viewport.is_standing_back or session.game.held is none {
      <BarButton
        label="Pull the big plug"
        icon={icons.unplug}
        on.press={player.pull_the_big_plug()}
      />
    }
    <BarButton
      label="See it all"
      icon={icons.telescope}
      is_primary={not viewport.is_standing_back}
      on.press={viewport.stand_back()}
    />
  }

  if session.game.is_won {
    <GoingOn
      key={(session.evening, session.number)}
      is_primary={viewport.is_standing_back and not @has_pulled}
    />
  }

  if viewport.is_standing_back { return }
  if session.game.held is some(held) {
    if session.game.is_at_plug() {
      <BarButton
        label="Try this plug"
        icon={icons.plug_zap}
        is_primary
        on.press={player.play(:touch_plug(held))}
      />
    } else {
      <BarButton label="Tug for a hint" icon={icons.hand} on.press={player.play(:tug)}/>
    }
    <BarButton label="My place" icon={icons.locate_fixed} on.press={player.return_to_place()}/>
  } else if next_job(session.game) is some((label, move)) {
    <BarButton
      label={label}
      icon={icons.footprints}
      is_primary={not @has_pulled}
      on.press={player.play(move)}
    />
  }

  if session.game.open_call is some(call) and session.game.lead_on(call) is none {
    <ShowDiagram key={call.right_plug} call={call}/>
  }
}

// This is drawn only while a call asks her to choose a plug, so the diagram closes with the call.
view ShowDiagram(call: Call) {
  var is_shown = false
  var diagram: page.Rect? = none
  var notebook: page.Rect? = none
  var window = Window.size()

  task follow_diagram {
    await page.watch_rect(".notebook .schematic", box => @diagram = box)
  }

  task follow_notebook { await page.watch_rect(".notebook", box => @notebook = box) }

  task follow_window {
    loop {
      await Window.wait_for(["resize"])
      @window = Window.size()
    }
  }

  if @diagram is some(box) and @notebook is some(frame) and is_cut_off(box, frame, @window.1) {
    <BarButton label="Show the diagram" icon={icons.network} on.press={@is_shown = true}/>
  }
  if @is_shown { <WholeDiagram call={call} on.close={@is_shown = false}/> }
}

// The notebook scrolls, and in a tiny window the page does too, but neither goes sideways.
fn is_cut_off(box: page.Rect, frame: page.Rect, window_height: Int) -> Bool {
  (top, bottom) = (max(frame.y, 0.0), min(frame.y + frame.height, F64(window_height)))
  box.y < top - 1.0 or box.y + box.height > bottom + 1.0
}
