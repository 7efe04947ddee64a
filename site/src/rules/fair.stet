// A fair as it has been set up. Nothing here changes during a game.
import ./cast { Appliance }
import ./grid { Plot }

// The houses are above the ground, and a hedge is below it.
pub const ground_top = 10
pub const ground_height = 38
pub const house_width = 8

pub type Role = the_socket | strip(letter: Char) | appliance(Appliance)

// What one of the wiring's nodes is, and where it stands.
pub data Fixture { role: Role, plot: Plot }
