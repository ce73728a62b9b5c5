import ./pictures { grid_of }
import ./preset { Preset }
import ./rule { Neighbors, life }

// Returns the live cells in the patch at the deadline. It's written from the spec, on a set of
// live cells, and shares nothing with the code that makes challenges.
fn survivors(puzzle: Puzzle, flip: Cell?) -> Int {
  var live = Set<(Int, Int)>()
  for y in 0..height {
    for x in 0..width {
      if puzzle.start.value.rows[y][x] != (flip == Cell { x, y }) { live.add((x, y)) }
    }
  }

  for _ in 0..puzzle.deadline {
    var neighbors = Map<(Int, Int), Int>(), next = Set<(Int, Int)>()
    for (x, y) in live {
      for (dx, dy) in [(-1, -1), (0, -1), (1, -1), (-1, 0), (1, 0), (-1, 1), (0, 1), (1, 1)] {
        neighbors.increment(((x + dx).floor_mod(width), (y + dy).floor_mod(height)))
      }
    }

    for y in 0..height {
      for x in 0..width {
        counts = if live.has((x, y)) { puzzle.rule.survival } else { puzzle.rule.birth }
        if counts[neighbors.get((x, y)) else 0] { next.add((x, y)) }
      }
    }

    live = next
  }

  live.count(((x, y)) => puzzle.is_in_patch(Cell { x, y }))
}

fn solves(puzzle: Puzzle, flip: Cell?) -> Bool {
  (survivors(puzzle, flip) > 0) == (puzzle.goal is :alive)
}

fn made(rule: Rule, level: Level) -> Challenge? {
  var rng = random.new(level)
  Challenge.make(rule, level, edit rng)
}

test "every preset has challenges, which need their flip and are solved by it" {
  challenge = made(each(Preset.all).rule, each(1, 2, 7, 30)) else panic("none was found")
  expect solves(challenge.puzzle, challenge.solution) and not solves(challenge.puzzle, none)
}

test "the goals take turns, and the deadline grows to a limit" {
  puzzles = [1, 2, 3, 11, 12].map(level => (made(life, level) else panic("none was found")).puzzle)
  expect puzzles.map(puzzle => (puzzle.goal, puzzle.deadline))
    == [(:empty, 2), (:alive, 3), (:empty, 4), (:empty, 12), (:alive, 12)]
}

test "a goal loses its turn if it would be a giveaway" {
  challenge = made(Preset.amoeba.rule, 8) else panic("none was found")
  expect challenge.puzzle.goal is :empty and challenge.solution_count <= 20
}

test "the number of solutions is right" {
  challenge = made(life, each(1, 2)) else panic("none was found")
  expect cells(width, height).count(flip => solves(challenge.puzzle, flip))
    == challenge.solution_count
}

test "there's no challenge if no flip matters" {
  any_count: [Neighbors] = [0, 1, 2, 3, 4, 5, 6, 7, 8]
  expect made(Rule.of([], []), 1) is none and made(Rule.of(any_count, any_count), 1) is none
}

test "a flip that doesn't work, or isn't needed, makes no challenge" {
  start = Frozen.of(grid_of([".....", ".###.", ".....", ".....", "....."]))
  puzzle = Puzzle { start, rule: life, patch: Cell { x: 1, y: 0 }, goal: :empty, deadline: 2 }
  count = cells(5, 5).count(flip => puzzle.run_from(start.value.flipped(flip)))
  expect Challenge.verified(puzzle, Cell { x: 1, y: 1 }, count) is not none
  expect Challenge.verified(puzzle, Cell { x: 0, y: 4 }, count) is none
  expect Challenge.verified(Puzzle { ..puzzle, goal: :alive }, Cell { x: 0, y: 4 }, 1) is none
}

test "under any rule, a challenge needs its flip and is solved by it" (
  chosen: Rule,
  is_second: Bool,
) {
  set_time_limit(120s)
  challenge = made(chosen, if is_second { 2 } else { 1 }) else return
  expect solves(challenge.puzzle, challenge.solution) and not solves(challenge.puzzle, none)
}
