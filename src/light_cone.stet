// The proof that differences never spread faster than one cell per generation.
import ./automaton { following, lives, preceding }
import ./grid { Cell, Grid }
import ./rule { Rule }

// The distance between two positions on an axis that wraps, going the shorter way.
pub spec fn gap(a: Int, b: Int, side: Int) -> Int { min((a - b).abs(), side - (a - b).abs()) }

// Whether (x, y) is within `steps` king's moves of `cell`.
pub spec fn is_within(grid: Grid, cell: Cell, steps: Int, x: Int, y: Int) -> Bool {
  gap(x, cell.x, grid.width) <= steps and gap(y, cell.y, grid.height) <= steps
}

// Whether `flipped` is what `start` becomes at `generation`, with `cell` changed and no other.
pub spec fn is_one_flip(
  start: Grid,
  rule: Rule,
  generation: Int,
  cell: Cell,
  flipped: Grid,
) -> Bool {
  start.has(cell)
    and flipped.width == start.width
    and flipped.height == start.height
    and every y in 0..start.height {
      every x in 0..start.width {
        (flipped.rows[y][x] != lives(start, rule, generation, x, y))
          == (x == cell.x and y == cell.y)
      }
    }
}

// A cell that's more than `steps` from the flip is unaffected `steps` generations later, because
// it and all its neighbors were unaffected a generation before that.
pub proof fn far_cells_agree(
  start: Grid,
  rule: Rule,
  generation: Int,
  cell: Cell,
  flipped: Grid,
  steps: Int,
  x: Int,
  y: Int,
) {
  require generation >= 0, steps >= 0, 0 <= x < start.width, 0 <= y < start.height
  require is_one_flip(start, rule, generation, cell, flipped)
  claim if not is_within(start, cell, steps, x, y) {
    lives(flipped, rule, steps, x, y) == lives(start, rule, generation + steps, x, y)
  }

  decreases steps

  if steps > 0 {
    (left, right) = (preceding(x, start.width), following(x, start.width))
    (up, down) = (preceding(y, start.height), following(y, start.height))
    far_cells_agree(start, rule, generation, cell, flipped, steps - 1, left, up)
    far_cells_agree(start, rule, generation, cell, flipped, steps - 1, x, up)
    far_cells_agree(start, rule, generation, cell, flipped, steps - 1, right, up)
    far_cells_agree(start, rule, generation, cell, flipped, steps - 1, left, y)
    far_cells_agree(start, rule, generation, cell, flipped, steps - 1, x, y)
    far_cells_agree(start, rule, generation, cell, flipped, steps - 1, right, y)
    far_cells_agree(start, rule, generation, cell, flipped, steps - 1, left, down)
    far_cells_agree(start, rule, generation, cell, flipped, steps - 1, x, down)
    far_cells_agree(start, rule, generation, cell, flipped, steps - 1, right, down)
  }
}
