// What it means for a grid to follow a rule. Only claims use this, and it shares no code with
// `Grid.next`, which is proved to agree with it.
import ./grid { Grid }
import ./rule { Rule }

// The positions on either side of `at`, on an axis that wraps.
pub spec fn preceding(at: Int, side: Int) -> Int {
  if at == 0 { side - 1 } else { at - 1 }
}

pub spec fn following(at: Int, side: Int) -> Int {
  if at == side - 1 { 0 } else { at + 1 }
}

spec fn one_if(is_alive: Bool) -> Int {
  if is_alive { 1 } else { 0 }
}

// Whether the cell at (x, y) is alive when `start` has followed the rule for `steps` generations.
pub spec fn lives(start: Grid, rule: Rule, steps: Int, x: Int, y: Int) -> Bool {
  decreases steps

  if not (0 <= x < start.width and 0 <= y < start.height) { return false }
  if steps <= 0 { return start.rows[y][x] }

  (left, right) = (preceding(x, start.width), following(x, start.width))
  (up, down) = (preceding(y, start.height), following(y, start.height))
  neighbors = one_if(lives(start, rule, steps - 1, left, up))
    + one_if(lives(start, rule, steps - 1, x, up))
    + one_if(lives(start, rule, steps - 1, right, up))
    + one_if(lives(start, rule, steps - 1, left, y))
    + one_if(lives(start, rule, steps - 1, right, y))
    + one_if(lives(start, rule, steps - 1, left, down))
    + one_if(lives(start, rule, steps - 1, x, down))
    + one_if(lives(start, rule, steps - 1, right, down))
  if lives(start, rule, steps - 1, x, y) { rule.survival[neighbors] } else { rule.birth[neighbors] }
}

// Whether `grid` is what `start` becomes after `steps` generations.
pub spec fn becomes(start: Grid, rule: Rule, steps: Int, grid: Grid) -> Bool {
  grid.width == start.width and grid.height == start.height and every y in 0..start.height {
    every x in 0..start.width { grid.rows[y][x] == lives(start, rule, steps, x, y) }
  }
}

// Running for `steps` generations and then for `more` is the same as running for their sum.
pub proof fn cell_carries_on(
  start: Grid,
  rule: Rule,
  steps: Int,
  middle: Grid,
  more: Int,
  x: Int,
  y: Int,
) {
  require steps >= 0, more >= 0, becomes(start, rule, steps, middle)
  claim lives(middle, rule, more, x, y) == lives(start, rule, steps + more, x, y)
  decreases more

  if more > 0 and 0 <= x < start.width and 0 <= y < start.height {
    (left, right) = (preceding(x, start.width), following(x, start.width))
    (up, down) = (preceding(y, start.height), following(y, start.height))
    cell_carries_on(start, rule, steps, middle, more - 1, left, up)
    cell_carries_on(start, rule, steps, middle, more - 1, x, up)
    cell_carries_on(start, rule, steps, middle, more - 1, right, up)
    cell_carries_on(start, rule, steps, middle, more - 1, left, y)
    cell_carries_on(start, rule, steps, middle, more - 1, x, y)
    cell_carries_on(start, rule, steps, middle, more - 1, right, y)
    cell_carries_on(start, rule, steps, middle, more - 1, left, down)
    cell_carries_on(start, rule, steps, middle, more - 1, x, down)
    cell_carries_on(start, rule, steps, middle, more - 1, right, down)
  }
}

pub proof fn carries_on(start: Grid, rule: Rule, steps: Int, middle: Grid, more: Int, end: Grid) {
  require steps >= 0, more >= 0
  require becomes(start, rule, steps, middle), becomes(middle, rule, more, end)
  claim becomes(start, rule, steps + more, end)

  prove every y in 0..start.height {
    every x in 0..start.width { end.rows[y][x] == lives(start, rule, steps + more, x, y) }
  } by {
    cell_carries_on(start, rule, steps, middle, more, x, y)
  }
}
