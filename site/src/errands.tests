// An errand among 256 houses that needn't be worth puzzling over, for the planner's tests.
pub fn scattered(letters: Int, paths: Int, seed: Int) -> Errand {
  var rng = random.new(seed)
  scatter(Square { x: 0, y: 0, width: 16 }, letters, paths, edit rng) else panic("there's room")
}

test "an errand has what was asked for, all inside its square" {
  square = each(
    Square { x: 8, y: 0, width: 8 },
    Square { x: 32_760, y: 32_760, width: 16 },
    Square { x: 0, y: 0, width: 65_536 },
  )
  errand = deal(square, 3, 4, each(0..20))
  expect Set.of(errand.letters + [errand.start]).size == 4 and errand.paths.size == 4
  gates = errand.paths.flat_map(path => [path.low, path.high])
  expect (errand.letters + gates + [errand.start]).all(house => square.has(city.plot_of(house)))
}
