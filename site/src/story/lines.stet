// What each stallholder says when her appliance is dead, and when it comes back.
import ../rules/cast { Appliance }

pub table plea(appliance: Appliance) -> Str {
  :popcorn      => "My popcorn machine is dead. Not a single pop!"
  :carousel     => "The carousel has gone silent, and the horses are staring at me."
  :castle       => "My castle is sinking, with the children still in it."
  :lemonade     => "Life gave me lemons, and then it took my electricity."
  :fortunes     => "My crystal ball is dark. I did not see this coming."
  :wheel        => "The wheel has stopped, and the mayor is at the top."
  :ice_cream    => "My freezer is off. In ten minutes I'll be selling soup."
  :band         => "Our amp has died, and nobody wants the acoustic set."
  :cotton_candy => "If it doesn't spin, I'm just selling sugar on a stick."
  :ducks        => "The pump has quit. They're sitting ducks!"
  :tube_man     => "Look at him. He used to be so full of joy."
  :coffee       => "There's no coffee, and the line is starting to growl."
  :prizes       => "My prize wheel is stuck on the giant panda."
  :hot_dogs     => "At the moment these are just dogs."
  :lava_lamps   => "My lava has gone cold. It's technically rock now."
  :robot        => "He froze in the middle of a dance, and it's not part of the act."
  :doughnuts    => "My fryer is cold. All I have to sell is the holes."
  :bubbles      => "My bubble has burst, and I can't make another."
}

pub table thanks(appliance: Appliance) -> Str {
  :popcorn      => "Listen to it pop! The first bag is yours."
  :carousel     => "And they're off! Pick any horse you like."
  :castle       => "The kingdom rises again!"
  :lemonade     => "Easy peasy. You know the rest."
  :fortunes     => "I see a long, tangled journey in your future."
  :wheel        => "Down comes the mayor! Oh, and up she goes again."
  :ice_cream    => "Saved, with one drip to spare!"
  :band         => "This next one is for you. It's called Resistance."
  :cotton_candy => "We have fluff!"
  :ducks        => "Everything is going swimmingly."
  :tube_man     => "He lives! Flail, my boy, flail!"
  :coffee       => "You have prevented a riot."
  :prizes       => "Round she goes! That only cost me nine pandas."
  :hot_dogs     => "Hot dog! They're hot dogs!"
  :lava_lamps   => "Whoa. It's flowing again."
  :robot        => "He says beep. That means thank you."
  :doughnuts    => "The holes have doughnuts round them again!"
  :bubbles      => "Business is blowing up!"
}
