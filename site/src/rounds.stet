// The rounds, in the order that they're meant to be played.
import ./districts { District, Square, whole_city }
import ./search { Mail }

pub table Round | title: Str      | summary: Str                       | is_night: Bool {
  first_morning | "First morning" | "Follow the street past 16 houses" | false
  old_town      | "The Old Town"  | "Zoom through 1,024 houses"        | false
  rainy_day     | "Rainy day"     | "Ask who's over the back fence"    | false
  lights_out    | "Lights out"    | "Read the fold, with no signs"     | true
  pen_pals      | "Pen pals"      | "Find two doors in four billion"   | false
  dead_of_night | "Dead of night" | "4,096 houses, and no signs"       | true
}

pub table story(round: Round) -> Str {
  :first_morning => "The numbers rise by one from each door to the next. Tap the right house to deliver its letter."
  :old_town      => "The street visits a district's quarters in the order A, B, C, D. Tap the one that the postcode names, then the next inside it. Watch how the fold turns."
  :rainy_day     => "Rain has washed these numbers away. Find the neighbor on the envelope, knock, and ask."
  :lights_out    => "It's too dark for signs, but a lantern marks where the street comes in, at quarter A. B and C repeat their district's fold, while A and D turn the other way."
  :pen_pals      => "The whole city is yours. These two friends write every day, so listen to what the first one tells you."
  :dead_of_night => "Six folds deep, in the dark. If you're lost, any resident will tell you how much of the postcode you have right."
}

pub type Plan = search(beat: District, bag: List<Mail>)

pub fn Round.plan(self) -> Plan {
  match self {
    :first_morning => :search(District { level: 2, index: 0 }, [:plain, :plain, :plain])
    :old_town => :search(District { level: 5, index: 0 }, [:plain, :plain, :plain])
    :rainy_day => :search(District { level: 7, index: 0 }, [:smudged, :smudged])
    :lights_out => :search(District { level: 3, index: 3 }, [:plain, :plain, :plain])
    :pen_pals => :search(whole_city, [:pen_pals])
    :dead_of_night => :search(District { level: 6, index: 12 }, [:plain, :smudged])
  }
}

pub fn Round.square(self) -> Square {
  match @plan() {
    :search(beat, _) => beat.square()
  }
}

pub fn Round.number(self) -> Int { Int(self) + 1 }

pub fn Round.next(self) -> Round? { Round.all.get(Int(self) + 1) }
