// Puzzles that ask for one flip, at generation 0, that leaves a patch alive or empty at a deadline.
import random { Rng }
import ./automaton { becomes, lives }
import ./grid { Cell, Grid }
import ./light_cone { is_within }
import ./rule { Rule }

// At two characters for each cell, this fills the board in a window of 80 by 24.
pub const width = 27
pub const height = 16
pub const patch_side = 3

// A patch is alive if any of its cells is.
pub type Goal = alive | empty
pub type Level = Size where it >= 1

// `patch` is the top left cell of the patch.
pub data Puzzle { start: Frozen<Grid>, rule: Rule, patch: Cell, goal: Goal, deadline: Size }
  where patch.x + patch_side <= start.value.width and patch.y + patch_side <= start.value.height

// Whether a run that begins with `first` has the patch as the puzzle asks, at its deadline.
pub spec fn ends_well(puzzle: Puzzle, first: Grid) -> Bool {
  (puzzle.goal is :empty) == every y in puzzle.patch.y..puzzle.patch.y + patch_side {
    every x in puzzle.patch.x..puzzle.patch.x + patch_side {
      not lives(first, puzzle.rule, puzzle.deadline, x, y)
    }
  }
}

// How many of the grid's cells solve the puzzle when they're flipped.
spec fn count_solutions(puzzle: Puzzle) -> Int {
  start = puzzle.start.value
  cells(start.width, start.height).count(flip => ends_well(puzzle, start.flipped(flip)))
}

pub type Challenge {
  pub readonly puzzle: Puzzle,
  pub readonly solution: Cell,
  // How many flips solve it, counting that one.
  pub readonly solution_count: Size,
}
  // Every challenge has a flip that solves it, and doing nothing doesn't.
  claim @puzzle.start.value.has(@solution)
  claim ends_well(@puzzle, @puzzle.start.value.flipped(@solution))
  claim not ends_well(@puzzle, @puzzle.start.value)
  // None is a giveaway, and the count that the player is told is the true one.
  claim count_solutions(@puzzle) <= 20
  claim @solution_count == count_solutions(@puzzle)

pub fn Puzzle.is_in_patch(self, cell: Cell) -> Bool {
  // The cells that are drawn as the patch are the nine that `ends_well` judges.
  claim result == (@patch.x <= cell.x <= @patch.x + 2 and @patch.y <= cell.y <= @patch.y + 2)

  0 <= cell.x - @patch.x < patch_side and 0 <= cell.y - @patch.y < patch_side
}

fn is_empty(grid: Grid, patch: Cell) -> Bool {
  require patch.x + patch_side <= grid.width, patch.y + patch_side <= grid.height
  claim result == every y in patch.y..patch.y + patch_side {
    every x in patch.x..patch.x + patch_side { not grid.rows[y][x] }
  }

  for y in patch.y..patch.y + patch_side {
    for x in patch.x..patch.x + patch_side {
      if grid.rows[y][x] { return false }
    }
  }

  true
}

pub fn Puzzle.is_met_by(self, grid: Grid) -> Bool { (@goal is :empty) == is_empty(grid, @patch) }

fn Puzzle.run_from(self, first: Grid) -> Bool {
  claim result == ends_well(self, first)

  @is_met_by(first.after(@rule, @deadline))
}

// Whether this flip is within `reach` of `middle`, and solves the puzzle.
spec fn is_solution_near(puzzle: Puzzle, middle: Cell, reach: Int, flip: Cell) -> Bool {
  start = puzzle.start.value
  start.has(flip)
    and is_within(start, middle, reach, flip.x, flip.y)
    and ends_well(puzzle, start.flipped(flip))
}

pub spec fn has_solution_near(puzzle: Puzzle, middle: Cell, reach: Int) -> Bool {
  any flip: Cell { is_solution_near(puzzle, middle, reach, flip) }
}

// It's the first in the grid's reading order, even if the square wraps.
pub fn Puzzle.first_solution_near(self, middle: Cell, reach: Size) -> Cell? {
  claim (result is not none) == has_solution_near(self, middle, reach)
  claim if result is some(first) {
    is_solution_near(self, middle, reach, first) and every other: Cell {
      if is_solution_near(self, middle, reach, other) { (first.y, first.x) <= (other.y, other.x) }
    }
  }

  start = @start.value
  for y in 0..start.height {
    for x in 0..start.width {
      flip = Cell { x, y }
      if start.distance(middle, flip) <= reach and @run_from(start.flipped(flip)) { return flip }
    }
  }

  none
}

// The only way to make a Challenge. It runs the flip, so the search only has to prove its count.
fn Challenge.verified(take puzzle: Puzzle, solution: Cell, solution_count: Size) -> Challenge? {
  proved require solution_count == count_solutions(puzzle) and solution_count <= max_solution_count
  claim if result is some(made) { made.puzzle == puzzle }

  start = puzzle.start.value
  if puzzle.run_from(start) or not puzzle.run_from(start.flipped(solution)) { return none }
  Challenge { puzzle, solution, solution_count }
}

const max_deadline = 12
const scatters_to_try = 24

// With this many right answers a challenge is neither a giveaway nor a needle in a haystack.
const ideal_solution_count = 6
const max_solution_count = 20

// Returns none if it finds only giveaways, or no flip that matters, as when every cell dies.
pub fn Challenge.make(rule: Rule, level: Level, edit rng: Rng) -> Challenge? {
  // It's played under the rule that was chosen, and level n ends at generation n + 1, up to 12.
  claim if result is some(made) {
    made.puzzle.rule == rule
      and made.puzzle.deadline == min(level + 1, 12)
      and made.puzzle.start.value.width == 27
      and made.puzzle.start.value.height == 16
  }

  deadline = min(level + 1, max_deadline)
  wanted: Goal = if level % 2 == 1 { :empty } else { :alive }
  for attempt in 0..scatters_to_try {
    // A scatter that has run a little has shapes to reason about, but some rules fill or empty the
    // grid in that time, so the later attempts use raw scatters of any density.
    start = if attempt < scatters_to_try / 3 {
      Grid.scattered(width, height, 35, edit rng).after(rule, rng.between(8, 24))
    } else {
      Grid.scattered(width, height, rng.between(0, 20) * 5, edit rng)
    }

    if best_challenge(Frozen.of(start), rule, deadline, wanted, edit rng) is some(found) {
      return found
    }
  }

  none
}

// Runs every flip, and then chooses a patch that a few of them change.
fn best_challenge(
  start: Frozen<Grid>,
  rule: Rule,
  deadline: Size,
  wanted: Goal,
  edit rng: Rng,
) -> Challenge? {
  require start.value.width == width, start.value.height == height
  claim if result is some(made) {
    made.puzzle.start == start and made.puzzle.rule == rule and made.puzzle.deadline == deadline
  }

  untouched = start.value.after(rule, deadline)
  runs = cells(width, height).map(flip => (flip, start.value.flipped(flip).after(rule, deadline)))

  var candidates = List<(Puzzle, List<Cell>)>()
  for patch in cells(width - patch_side + 1, height - patch_side + 1) {
    invariant every (each, flips) in candidates {
      each.start == start
        and each.rule == rule
        and each.deadline == deadline
        and flips.size == count_solutions(each)
        and flips.size <= max_solution_count
    }

    goal: Goal = if is_empty(untouched, patch) { :alive } else { :empty }
    puzzle = Puzzle { start, rule, patch, goal, deadline }
    solutions = puzzle.solutions_among(runs)
    if 1 <= solutions.size <= max_solution_count { candidates.push((puzzle, solutions)) }
  }

  // A patch near the middle is easier to think about than one whose surroundings wrap.
  (best, flips) = try candidates.min_by(((puzzle, solutions)) => {
    off_center = untouched.distance(untouched.moved(puzzle.patch, 1, 1), untouched.center())
    (puzzle.goal != wanted, (solutions.size - ideal_solution_count).abs(), off_center)
  })

  Challenge.verified(best, flips[rng.below(flips.size)], flips.size)
}

// Each run is a flip, and the grid that it leads to at the deadline.
fn Puzzle.solutions_among(self, runs: [(Cell, Grid)]) -> List<Cell> {
  spec start = @start.value
  spec flips = cells(start.width, start.height)
  proved require runs.size == flips.size and every at, (flip, end) in runs {
    flip == flips[at] and becomes(start.flipped(flip), @rule, @deadline, end)
  }

  claim result.size == count_solutions(self)

  runs.filter_map(((flip, end)) => if @is_met_by(end) { flip } else { none })
}

// Returns every cell of a rectangle once, in reading order.
fn cells(across: Size, down: Size) -> List<Cell> {
  claim result.size == across * down
  claim every at, cell in result {
    cell.x < across and cell.y < down and at == cell.y * across + cell.x
  }

  List.filled_by(across * down, i => Cell { x: i % across, y: i / across })
}
