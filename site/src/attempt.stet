// A player's walks of one errand, and whether they still earn stars.
import ./planner
import ./walk { Errand, Move, Walk }

pub type Attempt {
  pub readonly route: Walk,
  // This is private, so that the page can't show it without calling `look`.
  best: Walk,
  pub readonly has_looked: Bool = false,
  pub readonly is_practice: Bool = false,
}
  claim @best.errand == @route.errand and @best.is_done()
  // After a look, the only walk that isn't practice is one that can go no farther.
  claim if @has_looked and not @is_practice { @route.is_done() }
  claim if @is_practice { @has_looked }

pub fn Attempt.new(errand: Errand) -> Attempt {
  claim result.route.errand == errand and result.route.legs.is_empty() and not result.has_looked

  Attempt { route: Walk(errand), best: planner.shortest(errand) }
}

pub fn Attempt.fewest(self) -> Int { @best.steps() }

pub fn Attempt.stars(self) -> Int? {
  claim (result is not none) == (@route.is_done() and not @is_practice)

  if @is_practice or not @route.is_done() { return none }
  walk.stars(@route.steps(), @fewest())
}

// Gives away the shortest walk. The one that has just been finished keeps its stars.
pub fn Attempt.look(edit self) -> Walk {
  require @route.is_done()
  claim identical(self, Attempt { ..old self, has_looked: true })

  @has_looked = true
  @best
}

// Takes account of a look that was had before a reload, or in another tab.
pub fn Attempt.recall_look(edit self) {
  claim @has_looked and identical(@route, old @route)
  claim if @route.is_done() { @is_practice == old @is_practice } else { @is_practice }

  if not @route.is_done() { @is_practice = true }
  @has_looked = true
}

pub fn Attempt.go(edit self, move: Move) {
  claim @has_looked == old @has_looked and @is_practice == old @is_practice

  // No step that's taken after a look leads to stars.
  claim if @has_looked and @route.legs != old @route.legs { @is_practice }

  @route.go(move)
}

pub fn Attempt.undo(edit self) {
  claim @has_looked == old @has_looked and @is_practice == @has_looked

  @is_practice = @has_looked
  @route.undo()
}

pub fn Attempt.start_over(edit self) {
  claim @has_looked == old @has_looked and @is_practice == @has_looked
  claim @route.errand == old @route.errand and @route.legs.is_empty()

  @is_practice = @has_looked
  @route = Walk(@route.errand)
}
