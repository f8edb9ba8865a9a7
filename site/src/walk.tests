fn errand() -> Errand {
  Errand {
    start: 2,
    letters: [60, 4, 58],
    paths: [fences.footpath(5, 58) else panic("they touch")],
  }
}

test "a footpath is one step, and letters are delivered on the way" {
  var walk = Walk(errand())
  walk.go(:over_path(0))
  expect (walk.position(), walk.steps()) == (58, 4) and walk.undelivered() == [60]

  // That letter has gone already.
  walk.go(:to_letter(1))
  walk.go(:to_letter(0))
  walk.go(:over_path(0))
  expect walk.is_done() and walk.steps() == 6
}

test "a footpath goes both ways, and undoing takes letters back" {
  var walk = Walk(errand())
  for _ in 0..2 { walk.go(:over_path(0)) }
  expect (walk.position(), walk.steps()) == (5, 5)
  for _ in 0..3 { walk.undo() }
  expect walk == Walk(errand())
}

expect [100, 105, 106, 150, 151].map(steps => stars(steps, 100)) == [3, 3, 2, 2, 1]
