// Who and what is at the fair.
import json { Json }

// The streets are numbered from 1 to this.
pub const fair_count = 999

// Later evenings have more stalls and fewer colors of cord.
pub table Evening | title: Str | stall_count: Int | color_count: Int | errand_count: Int {
  friday          | "Friday"   | 10               | 6                | 3
  saturday        | "Saturday" | 14               | 4                | 4
  sunday          | "Sunday"   | 18               | 3                | 5
}

pub Evening is Json

// The evening and the street that a won game leads to. After Sunday, the fair moves to the next
// street, and it's Sunday there too.
pub fn fair_after(evening: Evening, street: Int) -> (Evening, Int) {
  match evening {
    :friday => (:saturday, street)
    :saturday => (:sunday, street)
    :sunday => (:sunday, street % fair_count + 1)
  }
}

expect fair_after(:friday, 999) == (:saturday, 999) and fair_after(:saturday, 1) == (:sunday, 1)
expect fair_after(:sunday, 998) == (:sunday, 999) and fair_after(:sunday, 999) == (:sunday, 1)

// A fair has fewer repair calls than this if it runs out of pairs of stalls.
pub table most_calls(evening: Evening) -> Int {
  :friday   => 1
  :saturday => 2
  :sunday   => 3
}

// An evening has the first so many of these. `size` is the side of its square plot, in cells.
pub table Appliance | noun: Str              | sign: Str       | keeper: Str   | size: Int {
  popcorn           | "popcorn machine"      | "Popcorn"       | "Mabel"       | 6
  carousel          | "carousel"             | "Carousel"      | "Otto"        | 8
  castle            | "bouncy castle"        | "Bouncy castle" | "Priya"       | 8
  lemonade          | "lemon squeezer"       | "Lemonade"      | "Kit"         | 6
  fortunes          | "crystal ball"         | "Fortunes"      | "Madame Zora" | 6
  wheel             | "Ferris wheel"         | "Ferris wheel"  | "Gus"         | 8
  ice_cream         | "ice cream freezer"    | "Ice cream"     | "Luca"        | 6
  band              | "amplifier"            | "The Ohms"      | "Dee"         | 8
  cotton_candy      | "cotton candy spinner" | "Cotton candy"  | "Noor"        | 6
  ducks             | "duck pond pump"       | "Hook a duck"   | "Wendell"     | 6
  tube_man          | "tube man"             | "Tube man"      | "Sal"         | 6
  coffee            | "coffee machine"       | "Coffee"        | "Imani"       | 6
  prizes            | "prize wheel"          | "Spin to win"   | "Bea"         | 6
  hot_dogs          | "hot dog grill"        | "Hot dogs"      | "Frank"       | 6
  lava_lamps        | "lava lamp rack"       | "Lava lamps"    | "Moss"        | 6
  robot             | "dancing robot"        | "Robot"         | "Yuki"        | 6
  doughnuts         | "doughnut fryer"       | "Doughnuts"     | "Tomás"       | 6
  bubbles           | "bubble machine"       | "Bubbles"       | "Pip"         | 6
}

// The things that a cord can vanish under or behind, and their sizes in cells.
pub table Cover | width: Int | height: Int {
  trestle       | 5          | 3
  rug           | 5          | 4
  dog           | 4          | 2
  tree          | 5          | 5
  huddle        | 4          | 3
  van           | 7          | 4
  hay           | 4          | 3
  parasol       | 4          | 4
  crates        | 3          | 3
}
