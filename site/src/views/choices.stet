// The buttons beside the speech. Which ones there are depends on how the game stands.
import icons { Drawing, Icon }
import ../rules/cast { Evening, fair_count }
import ../state/player
import ../state/session
import ../state/viewport
import ../story/speech { next_job }

pub view Choices() {
  live has_pulled = not session.game.pulled_plugs().is_empty()

  if @has_pulled {
    <Choice
      label="Plug back in"
      icon={icons.plug}
      is_primary
      on.choose={player.play(:push_all_back)}
    />
  } else if viewport.is_standing_back {
    <Choice label="Pull the big plug" icon={icons.unplug} on.choose={player.pull_the_big_plug()}/>
    <Onward/>
  } else if session.game.is_won {
    <Choice label="See it all" icon={icons.telescope} is_primary on.choose={viewport.stand_back()}/>
  }

  if viewport.is_standing_back { return }
  if session.game.held is some(held) {
    if session.game.is_at_plug() {
      <Choice
        label="Try this plug"
        icon={icons.plug_zap}
        is_primary
        on.choose={player.play(:touch_plug(held))}
      />
    } else {
      <Choice label="Tug for a hint" icon={icons.hand} on.choose={player.play(:tug)}/>
    }
    <Choice label="My place" icon={icons.locate_fixed} on.choose={player.return_to_place()}/>
  } else if next_job(session.game) is some((label, move)) {
    <Choice
      label={label}
      icon={icons.footprints}
      is_primary={not @has_pulled}
      on.choose={player.play(move)}
    />
  }
}

// After Sunday, the fair moves to the next street.
view Onward() {
  if Evening.all.get(Int(session.evening) + 1) is some(tomorrow) {
    <Choice
      label="On to {tomorrow.title}"
      icon={icons.footprints}
      is_primary
      on.choose={player.start(tomorrow, session.number)}
    />
  } else {
    next = session.number % fair_count + 1
    <Choice
      label="On to street {next}"
      icon={icons.footprints}
      is_primary
      on.choose={player.start(session.evening, next)}
    />
  }
}

view Choice(label: Str, icon: Drawing, is_primary: Bool = false, on.choose) {
  <button class.primary={is_primary} on.click={on.choose()}><Icon name={icon}/>{label}</button>
}
