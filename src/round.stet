// A challenge as it's played: the tries, the help that was given, and whether it has been won.
import random { Rng }
import ./attempt { Attempt }
import ./automaton { lives }
import ./challenge { Challenge, Puzzle, ends_well, has_solution_near }
import ./grid { Cell }
import ./light_cone { far_cells_agree, is_within }
import ./playback { Playback }

// A hint is a square, and this holds the middle of the latest.
pub type Hint = not_asked | first(middle: Cell) | closer(middle: Cell)

// How far each square reaches from its middle.
const first_hint_reach = 2
const closer_hint_reach = 1

pub type Round {
  pub readonly attempt: Attempt,
  pub readonly tries: Size = 0,
  pub readonly saw_answer: Bool = false,
  pub readonly is_won: Bool = false,
  pub readonly hint: Hint = :not_asked,
  pub readonly cursor: Cell,
  pub playback: Playback,
}
  claim @attempt.challenge.puzzle.start.value.has(@cursor)
  claim fits(@hint, @attempt.challenge)
  claim every method { @attempt.challenge == old @attempt.challenge }
  // A win is never taken back, and is only given for a solve before the answer was shown.
  claim every method {
    if @is_won != old @is_won { @is_won and @attempt.is_solved() and not @saw_answer }
  }
  claim every method except [go_to] { @is_won == old @is_won }
  claim every method except [show_answer] { @saw_answer == old @saw_answer }
  claim every method except [give_hint] { @hint == old @hint }

// The first hint holds the flip that the challenge was made from, and the second holds some flip
// that works.
spec fn fits(hint: Hint, played: Challenge) -> Bool {
  (grid, solution) = (played.puzzle.start.value, played.solution)
  match hint {
    :not_asked => true
    :first(middle) =>
      grid.has(middle) and is_within(grid, middle, first_hint_reach, solution.x, solution.y)
    :closer(middle) =>
      grid.has(middle) and has_solution_near(played.puzzle, middle, closer_hint_reach)
  }
}

// Asking gives the first hint, and then the second. That one never moves, or several would pin down
// the answer.
pub spec fn is_next_hint(before: Hint, after: Hint) -> Bool {
  match before {
    :not_asked => after is :first(_)
    :first(_) => after is :closer(_)
    :closer(_) => after == before
  }
}

pub fn Round.new(take challenge: Challenge, playback: Playback = Playback {}) -> Round {
  claim result.attempt.challenge == challenge
  claim not result.is_won and not result.saw_answer and result.hint is :not_asked

  cursor = challenge.puzzle.patch
  Round { attempt: Attempt.new(challenge), cursor, playback }
}

pub fn Round.puzzle(self) -> read Puzzle { @attempt.challenge.puzzle }

pub fn Round.go_to(edit self, generation: Size) {
  claim if @attempt.is_solved() and not @saw_answer { @is_won }

  @attempt.go_to(generation)
  if @attempt.is_solved() and not @saw_answer { @is_won = true }
}

// The flip is made at generation 0, so that's the grid to aim at.
pub fn Round.aim(edit self, cell: Cell) {
  proved require @puzzle().start.value.has(cell)

  @cursor = cell
  @attempt.go_to(0)
}

pub fn Round.try_flip(edit self, cell: Cell) {
  @attempt.flip(cell)
  @tries += 1
}

pub fn Round.undo_flip(edit self) { @attempt.undo_flip() }

pub fn Round.give_hint(edit self, edit rng: Rng) {
  claim is_next_hint(old @hint, @hint)

  // Asking again marks no cell that wasn't marked before.
  claim if old @hint is not :not_asked {
    every cell: Cell {
      if @puzzle().start.value.has(cell) and @is_marked(cell) { (old self).is_marked(cell) }
    }
  }

  // The second hint drops the outer ring of the first, whenever that leaves a flip that works.
  claim if old @hint is :first(middle) {
    (@hint == :closer(middle)) == has_solution_near(@puzzle(), middle, 1)
  }

  match @hint {
    :not_asked => @hint = :first(near_solution(@attempt.challenge, edit rng))
    :first(middle) => @hint = :closer(narrow(@attempt.challenge, middle))
    :closer(_) => {}
  }
}

// Returns the middle of the first hint, which may have the solution anywhere in it.
fn near_solution(played: Challenge, edit rng: Rng) -> Cell {
  right = rng.between(-first_hint_reach, first_hint_reach)
  down = rng.between(-first_hint_reach, first_hint_reach)
  played.puzzle.start.value.moved(played.solution, right, down)
}

// Returns the middle of the second hint, given the first's. It only differs if dropping the outer
// ring would leave no flip that works.
fn narrow(played: Challenge, middle: Cell) -> Cell {
  if played.puzzle.first_solution_near(middle, closer_hint_reach) is not none { return middle }

  // It's always a corner. If a side were taken whenever it would do, a corner would give the answer
  // away.
  grid = played.puzzle.start.value
  corners =
    [(-1, -1), (1, -1), (-1, 1), (1, 1)].map(((right, down)) => grid.moved(middle, right, down))
  corners.min_by(corner => grid.distance(corner, played.solution)) else panic("there are four")
}

pub spec fn Round.shows_a_marked_solution(self) -> Bool {
  puzzle = @puzzle()
  @attempt.experiment.change is some(change)
    and @is_marked(change.cell)
    and ends_well(puzzle, puzzle.start.value.flipped(change.cell))
}

// Moves the cursor to the answer, and flips it.
pub fn Round.show_answer(edit self) {
  claim @saw_answer

  // The answer works, and is in the square of where to look.
  claim @shows_a_marked_solution()

  @cursor = @answer()
  @saw_answer = true
  @attempt.flip(@cursor)
}

fn Round.answer(self) -> Cell {
  played = @attempt.challenge
  if @is_marked(played.solution) { return played.solution }

  // `square_holds_a_solution` proves that there's one.
  (middle, reach) = @marked_square()
  played.puzzle.first_solution_near(middle, reach) else panic("the square holds a solution")
}

// Whether a difference at this cell could travel to some cell of the patch by the deadline.
spec fn can_reach_patch(puzzle: Puzzle, cell: Cell) -> Bool {
  any y in puzzle.patch.y..puzzle.patch.y + 3 {
    any x in puzzle.patch.x..puzzle.patch.x + 3 {
      is_within(puzzle.start.value, cell, puzzle.deadline, x, y)
    }
  }
}

// Returns the middle of the square of where to look, and how far the square reaches from there.
fn Round.marked_square(self) -> (Cell, Int) {
  match @hint {
    :not_asked => {
      (puzzle, half) = (@puzzle(), challenge.patch_side / 2)
      (Cell { x: puzzle.patch.x + half, y: puzzle.patch.y + half }, half + puzzle.deadline)
    }
    :first(middle) => (middle, first_hint_reach)
    :closer(middle) => (middle, closer_hint_reach)
  }
}

// Whether this cell is in the square of where to look.
pub fn Round.is_marked(self, cell: Cell) -> Bool {
  require @puzzle().start.value.has(cell)
  claim result == match @hint {
    :not_asked => can_reach_patch(@puzzle(), cell)
    :first(middle) => is_within(@puzzle().start.value, middle, 2, cell.x, cell.y)
    :closer(middle) => is_within(@puzzle().start.value, middle, 1, cell.x, cell.y)
  }

  (middle, reach) = @marked_square()
  @puzzle().start.value.distance(middle, cell) <= reach
}

// With a hint or without, the square of where to look holds a flip that solves the challenge.
pub proof fn square_holds_a_solution(round: Round) {
  claim any flip: Cell {
    asked = round.puzzle()
    asked.start.value.has(flip)
      and round.is_marked(flip)
      and ends_well(asked, asked.start.value.flipped(flip))
  }

  // Until the second hint, it holds the very flip that the challenge was made from.
  claim if round.hint is not :closer(_) { round.is_marked(round.attempt.challenge.solution) }

  // A flip outside the square couldn't have changed the patch by the deadline.
  (puzzle, solution) = (round.puzzle(), round.attempt.challenge.solution)
  (start, flipped) = (puzzle.start.value, puzzle.start.value.flipped(solution))
  prove every y in puzzle.patch.y..puzzle.patch.y + challenge.patch_side {
    every x in puzzle.patch.x..puzzle.patch.x + challenge.patch_side {
      is_within(start, solution, puzzle.deadline, x, y)
        or lives(flipped, puzzle.rule, puzzle.deadline, x, y)
          == lives(start, puzzle.rule, puzzle.deadline, x, y)
    }
  } by {
    far_cells_agree(start, puzzle.rule, 0, solution, flipped, puzzle.deadline, x, y)
  }
}
