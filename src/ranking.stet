// Finds good flips among the cells of a map that have been worked out.
import ./flip_map { FlipMap }
import ./grid { Cell }
import ./trial { Outcome }

// A better flip has a smaller rank: more cells differ at the end, or else it heals later, or else
// it's earlier in reading order.
fn rank(cell: Cell, outcome: Outcome) -> (Int, Int, Int, Int) {
  match outcome {
    :healed(after) => (0, -after, cell.y, cell.x)
    :apart(cells) | :taken_over(cells) => (-cells, 0, cell.y, cell.x)
  }
}

fn best_where(map: FlipMap, is_wanted: fn(Cell, Outcome) -> Bool) -> Cell? {
  var found: (Cell, Outcome)? = none
  for y, row in map.outcomes {
    for x, known in row {
      (cell, outcome) = (Cell { x, y }, known else continue)
      if found is some((other, its)) and rank(other, its) < rank(cell, outcome) { continue }
      if is_wanted(cell, outcome) { found = (cell, outcome) }
    }
  }

  found.map(((cell, _)) => cell)
}

pub fn best(map: FlipMap) -> Cell? { best_where(map, (_, _) => true) }

// The last is followed by the best, and so is a cell that isn't ranked.
pub fn next(map: FlipMap, from: Cell) -> Cell? {
  require map.start.value.has(from)

  passed = rank(from, map.outcome(from) else return best(map))
  best_where(map, (cell, outcome) => rank(cell, outcome) > passed) else best(map)
}

pub fn slowest_to_heal(map: FlipMap) -> Cell? {
  best_where(map, (_, outcome) => outcome is :healed(_))
}
