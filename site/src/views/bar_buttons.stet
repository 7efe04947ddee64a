// Which buttons the bar shows. Each has one condition, and they always come in this order.
import icons
import ../state/player
import ../state/session
import ../state/viewport
import ../story/speech { next_job }
import ./bar_button { BarButton }
import ./going_on { GoingOn }
import ./show_diagram { ShowDiagram }

pub view BarButtons() {
  live is_won = session.game.is_won
  live has_pulled = not session.game.pulled_plugs().is_empty()
  live is_at_plug = session.game.is_at_plug()

  // While she stands back from a won fair, the bar offers no help with the cord in her hand.
  live is_close = not viewport.is_standing_back
  live cord = if @is_close { session.game.held } else { none }

  if @has_pulled {
    <BarButton
      label="Plug back in"
      icon={icons.plug}
      is_primary
      on.press={player.play(:push_all_back)}
    />
  }

  // This shows from the win, so that the others stay put as the view draws back by itself.
  if @is_won and not @has_pulled and @cord is none {
    <BarButton label="Pull the big plug" icon={icons.unplug} on.press={player.pull_the_big_plug()}/>
  }

  if @is_won and not @has_pulled {
    <BarButton
      label="See it all"
      icon={icons.telescope}
      is_primary={@is_close}
      on.press={viewport.stand_back()}
    />
  }

  if @is_won {
    <GoingOn
      key={(session.evening, session.number)}
      is_primary={not @is_close and not @has_pulled}
    />
  }

  if @cord is some(held) and @is_at_plug {
    <BarButton
      label="Try this plug"
      icon={icons.plug_zap}
      is_primary
      on.press={player.play(:touch_plug(held))}
    />
  }

  if @cord is not none and not @is_at_plug {
    <BarButton label="Tug for a hint" icon={icons.hand} on.press={player.play(:tug)}/>
  }

  if @cord is not none {
    <BarButton label="My place" icon={icons.locate_fixed} on.press={player.return_to_place()}/>
  }

  if session.game.held is none and next_job(session.game) is some((label, move)) {
    <BarButton
      label={label}
      icon={icons.footprints}
      is_primary={not @has_pulled}
      on.press={player.play(move)}
    />
  }

  if session.game.open_call is some(call) and session.game.lead_on(call) is none {
    <ShowDiagram key={call.right_plug} call={call}/>
  }
}
