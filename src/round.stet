// A challenge as it's played: the tries, the help that was given, and whether it has been won.
import random { Rng }
import ./attempt { Attempt }
import ./challenge { Challenge, Level }
import ./grid { Cell }

// A hint is a square that reaches this far from its middle.
const hint_reach = 2

pub type Round {
  pub readonly attempt: Attempt,
  pub readonly level: Level,
  pub readonly tries: Size = 0,
  pub readonly saw_answer: Bool = false,
  is_won: Bool = false,
  hint: Cell? = none,
}

pub fn Round.new(take challenge: Challenge, level: Level) -> Round {
  Round { attempt: Attempt.new(challenge), level }
}

pub fn Round.go_to(edit self, generation: Size) {
  @attempt.go_to(generation)
  if @attempt.is_solved() and not @saw_answer { @is_won = true }
}

pub fn Round.try_flip(edit self, cell: Cell) {
  @attempt.flip(cell)
  @tries += 1
}

pub fn Round.undo_flip(edit self) { @attempt.undo_flip() }

// Asking again gives the same hint, or several would pin down the answer.
pub fn Round.give_hint(edit self, edit rng: Rng) {
  if @hint is not none { return }
  (right, down) = (rng.between(-hint_reach, hint_reach), rng.between(-hint_reach, hint_reach))
  @hint = @attempt.experiment.old_grid().moved(@attempt.challenge.solution, right, down)
}

pub fn Round.show_answer(edit self) {
  @saw_answer = true
  @attempt.flip(@attempt.challenge.solution)
}

pub fn Round.next_level(self) -> Level {
  if @is_won { @level + 1 } else { @level }
}

// Whether this cell is in the hint or, without one, is near enough to affect the patch in time.
pub fn Round.is_worth_trying(self, cell: Cell) -> Bool {
  puzzle = @attempt.challenge.puzzle
  grid = puzzle.start.value
  if @hint is some(middle) { return grid.distance(middle, cell) <= hint_reach }

  half = challenge.patch_side / 2
  grid.distance(grid.moved(puzzle.patch, half, half), cell) <= half + puzzle.deadline
}
