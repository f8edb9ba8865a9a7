// The letters and footpaths that can be tapped on the map, and where they stand.
import ./camera { Point, middle_of }
import ./city { Address }
import ./fences { Footpath }
import ./residents { numbered }
import ./walk { Errand, Move }

// `at` is its position among the letters, or among the open footpaths.
pub type Marker = letter(at: Int, house: Address) | footpath(at: Int, path: Footpath)

// A route round marks its letters, and then its footpaths.
pub fn for_errand(errand: Errand) -> List<Marker> {
  claim result.map(marker => marker.move()) == errand.moves()

  List.filled_by(errand.letters.size, at => Marker.letter(at, errand.letters[at]))
    + for_paths(errand.paths)
}

pub fn for_paths(paths: [Footpath]) -> List<Marker> {
  List.filled_by(paths.size, at => Marker.footpath(at, paths[at]))
}

pub fn Marker.move(self) -> Move {
  match self {
    :letter(at, _) => :to_letter(at)
    :footpath(at, _) => :over_path(at)
  }
}

pub fn Marker.label(self) -> Text {
  match self {
    :letter(_, house) => "Letter for {numbered(house)}"
    :footpath(_, path) => "Footpath between {numbered(path.low)} and {numbered(path.high)}"
  }
}

pub fn Marker.place(self) -> Point {
  match self {
    :letter(_, house) => house_place(house)
    :footpath(_, path) => path_place(path)
  }
}

pub fn house_place(house: Address) -> Point { middle_of(city.plot_of(house)) }

pub fn path_place(path: Footpath) -> Point {
  house_place(path.low).toward(house_place(path.high), 0.5)
}
