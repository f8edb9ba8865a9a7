import ./helpers { asking_errand }

fn errand() -> Errand {
  Errand {
    start: 2,
    letters: [60, 4, 58],
    paths: [fences.footpath(5, 58) else panic("they touch")],
  }
}

test "a footpath is one step, and letters are delivered on the way" {
  var walk = Walk(errand())
  walk.go(:over_path(0))
  expect (walk.position(), walk.steps()) == (58, 4) and walk.undelivered() == [60]

  // That letter has gone already.
  walk.go(:to_letter(1))
  walk.go(:to_letter(0))
  walk.go(:over_path(0))
  expect walk.is_done() and walk.steps() == 6
}

test "a footpath goes both ways, and undoing takes letters back" {
  var walk = Walk(errand())
  for _ in 0..2 { walk.go(:over_path(0)) }
  expect (walk.position(), walk.steps()) == (5, 5)
  for _ in 0..3 { walk.undo() }
  expect walk == Walk(errand())
}

expect [100, 105, 106, 150, 151].map(steps => stars(steps, 100)) == [3, 3, 2, 2, 1]

fn after(moves: [Move]) -> Walk {
  var walk = Walk(asking_errand())
  for move in moves { walk.go(move) }
  walk
}

fn standing(walk: Walk) -> (Int, Int, Int) { (walk.position(), walk.steps(), walk.keys_left()) }

test "a key opens a footpath, which leads back for nothing though the hint there leads on" {
  there: List<Move> = [:to_door(287), :over_fence]
  expect standing(after(there)) == (266, 106, 1)
  expect standing(after(there + [Move.over_path(0)])) == (287, 107, 1)
  expect standing(after(there + [Move.over_fence])) == (309, 107, 0)
}

test "a fence is refused if the neighbor is too near or outside, or if it needs a key and there's none" {
  spent: List<Move> = [:to_door(378), :over_fence, :to_door(363), :over_fence]
  expect after([:to_door(267)]).crossing() == :refused(:too_near)
  expect after([:to_door(272)]).crossing() == :refused(:outside)
  expect after(spent + [Move.to_door(403)]).crossing() == :refused(:no_key)
  expect standing(after(spent + [Move.over_fence])) == (363, 77, 0)
}

test "with keys, passing a door delivers nothing, even on the way to a footpath" {
  expect after([:to_door(308), :to_door(418)]).undelivered() == [373]
  expect after([:to_door(378), :over_fence, :to_door(370), :over_path(0)]).undelivered().size == 3
}

test "with keys, a move that isn't on offer is ignored, and so is any once the bag is empty" {
  expect after([:to_door(392), :to_door(255), :to_door(512), :to_letter(0), :over_path(0)])
    == after([])
  all: List<Move> = [:to_door(418), :to_door(308), :to_door(373)]
  expect after(all + [Move.over_fence, :to_door(400)]) == after(all)
}

test "an undo takes back a letter, a key and a footpath together" {
  fresh = Walk(Errand { ..asking_errand(), start: 378, letters: [303, 373, 418] })
  var walk = copy fresh
  walk.go(:over_fence)
  expect standing(walk) == (303, 1, 1)
    and walk.undelivered() == [373, 418]
    and walk.paths().size == 1
  walk.undo()
  expect walk == fresh and walk.keys_left() == 2 and walk.paths().is_empty()
}
