import ./pictures { grid_of }
import ./rule { life }

// Returns the outcome, and how many generations it took to find.
fn run(start: Grid, chosen: Rule, cell: Cell, look_ahead: LookAhead) -> (Outcome, Int) {
  var trial = Trial.new(start, chosen, cell, look_ahead), steps = 0
  loop {
    steps += 1
    if trial.advance() is some(outcome) { return (outcome, steps) }
  }
}

test "a trial stops as soon as the change has healed" {
  block = grid_of(["......", ".##...", ".##...", "......", "......", "......"])
  expect run(block, life, Cell { x: 1, y: 1 }, 100) == (:healed(1), 1)
}

// A third cell on a diagonal leaves the middle one alive for a generation more.
test "a change that heals in the last generation has healed, and one generation sooner it hasn't" {
  (pair, third) = (grid_of(["#.....", ".#....", "......", "......", "......"]), Cell { x: 2, y: 2 })
  expect run(pair, life, third, 2) == (:healed(2), 2)
  expect run(pair, life, third, 1) == (:apart(1), 1)
}

test "a change that doesn't heal is judged at the end, with the number of cells that differ" {
  growth = Rule.of([1, 2, 3, 4, 5, 6, 7, 8], [0, 1, 2, 3, 4, 5, 6, 7, 8])
  (empty, cell) = (Grid.empty(16, 16), Cell { x: 5, y: 4 })
  expect run(empty, growth, cell, 4) == (:apart(81), 4)
  expect run(empty, growth, cell, 5) == (:taken_over(121), 5)
}
