// The rounds, in the order that they're meant to be played.
import ./districts { District, Square, whole_city }
import ./keys { Keys }
import ./search { Mail }

pub table Round    | title: Str             | summary: Str                       | is_night: Bool {
  first_morning    | "First morning"        | "Follow the street past 16 houses" | false
  old_town         | "The Old Town"         | "Zoom through 1,024 houses"        | false
  rainy_day        | "Rainy day"            | "Ask who's over the back fence"    | false
  lights_out       | "Lights out"           | "Read the fold, with no signs"     | true
  pen_pals         | "Pen pals"             | "Find two doors in four billion"   | false
  garden_gates     | "Garden gates"         | "Take your first shortcuts"        | false
  long_way_round   | "The long way round"   | "Plan a route for four letters"    | false
  dead_of_night    | "Dead of night"        | "4,096 houses, and no signs"       | true
  four_corners     | "Four corners"         | "Hop a billion doors in one step"  | false
  postmaster       | "Postmaster general"   | "One route across the whole city"  | false
  ask_your_way     | "Ask your way"         | "Open two footpaths of your own"   | false
  keys_to_the_city | "The keys to the city" | "Four letters, and three keys"     | false
}

pub table story(round: Round) -> Str {
  :first_morning    => "The numbers rise by one from each door to the next. Tap the right house to deliver its letter."
  :old_town         => "The street visits a district's quarters in the order A, B, C, D. Tap the one that the postcode names, then the next inside it. Watch how the fold turns."
  :rainy_day        => "Rain has washed these numbers away. Find the neighbor on the envelope, knock, and ask."
  :lights_out       => "It's too dark for signs, but a lantern marks where the street comes in, which is always in quarter A. Quarters B and C repeat their district's fold, while A and D turn the other way."
  :pen_pals         => "The whole city is yours. These two friends write every day, so listen to what the first one tells you."
  :garden_gates     => "Tap a red letter to walk there, or a wooden footpath to go to its nearer end and cross. Each door is one step, and so is a footpath."
  :long_way_round   => "The thicker a hedge, the longer the walk round it. But not every footpath helps, and letters are delivered as you pass."
  :four_corners     => "The city's four great quarters meet here. Miss a footpath, and the house across the hedge can be a billion steps away."
  :postmaster       => "From this height, each bend of the street hides about 17 million doors. A footpath is still just one step."
  :dead_of_night    => "Six folds deep, in the dark. If you're lost, any resident will tell you how much of the postcode you have right."
  :ask_your_way     => "Nothing is marked, so follow the signs, and tap a door to walk there and knock. Passing delivers nothing. A key opens a footpath to the neighbor in a hint, if they're 20 or more doors away, and it stays open."
  :keys_to_the_city => "The four great quarters meet here, with no footpaths but yours. Zooming is free, so find all four doors before you spend a key. Each resident tells of the neighbor who is farthest by the street."
}

pub type Plan =
  | search(beat: District, bag: List<Mail>)
  | route(square: Square, letters: Int, paths: Int)
  | with_keys(keys: Keys, letters: Size)

const long_way_houses = Square { x: 16, y: 0, width: 16 }
const four_corners_houses = Square { x: 32_760, y: 32_760, width: 16 }

pub fn Round.plan(self) -> Plan {
  match self {
    :first_morning => :search(District { level: 2, index: 0 }, [:plain, :plain, :plain])
    :old_town => :search(District { level: 5, index: 0 }, [:plain, :plain, :plain])
    :rainy_day => :search(District { level: 7, index: 0 }, [:smudged, :smudged])
    :lights_out => :search(District { level: 3, index: 3 }, [:plain, :plain, :plain])
    :pen_pals => :search(whole_city, [:pen_pals])
    :garden_gates => :route(Square { x: 12, y: 4, width: 8 }, 2, 4)
    :long_way_round => :route(long_way_houses, 4, 8)
    :four_corners => :route(four_corners_houses, 5, 9)
    :postmaster => :route(whole_city.square(), 5, 10)
    :dead_of_night => :search(District { level: 6, index: 12 }, [:plain, :smudged])
    :ask_your_way => :with_keys(Keys { count: 2, square: long_way_houses }, 3)
    :keys_to_the_city => :with_keys(Keys { count: 3, square: four_corners_houses }, 4)
  }
}

pub fn Round.square(self) -> Square {
  match @plan() {
    :search(beat, _) => beat.square()
    :route(square, _, _) => square
    :with_keys(keys, _) => keys.square
  }
}

pub fn Round.number(self) -> Int { Int(self) + 1 }

pub fn Round.next(self) -> Round? { Round.all.get(Int(self) + 1) }
