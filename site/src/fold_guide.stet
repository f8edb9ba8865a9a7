// A small diagram of how the street folds through one district.
import ./districts { District, Quarter }

pub view FoldGuide(district: District, title: Str) {
  if district.level == 0 { return }

  turn = if district.turns_clockwise() { "clockwise" } else { "counterclockwise" }

  <figure class="fold">
    <svg viewBox="0 0 100 100" aria-hidden="true">
      for quarter in Quarter.all {
        (x, y) = middle(district.corner_of(quarter))
        <rect class="quarter-{quarter.name}" x={x - 25} y={y - 25} width="50" height="50"/>
      }
      <polyline
        points={
          Quarter.all
            .map(quarter => middle(district.corner_of(quarter)))
            .map(((x, y)) => "{x},{y}")
            .join(" ")
        }
      />
      for quarter in Quarter.all {
        (x, y) = middle(district.corner_of(quarter))
        <circle class="quarter-{quarter.name}" cx={x} cy={y} r="13"/>
        <text x={x} y={y + 5}>{quarter.letter}</text>
      }
    </svg>
    <figcaption>
      <strong>{title}</strong>
      <span>
        "The street comes in at the {district.corner_of(:a).words}, and goes round {turn}."
      </span>
    </figcaption>
  </figure>
}

table middle(corner: districts.Corner) -> (Int, Int) {
  :north_west => (25, 25)
  :north_east => (75, 25)
  :south_east => (75, 75)
  :south_west => (25, 75)
}
