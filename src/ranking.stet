// Finds good flips among the cells of a map that have been worked out.
import ./flip_map { FlipMap }
import ./grid { Cell }
import ./trial { Outcome }

spec fn cells_at_end(outcome: Outcome) -> Int {
  if outcome is :apart(cells) | :taken_over(cells) { cells } else { 0 }
}

spec fn time_to_heal(outcome: Outcome) -> Int {
  if outcome is :healed(after) { after } else { 0 }
}

spec fn known_at(map: FlipMap, cell: Cell) -> Outcome? {
  if map.start.value.has(cell) { map.outcomes[cell.y][cell.x] } else { none }
}

// Whether both cells are ranked, and `a` comes before `b`.
spec fn is_ahead(map: FlipMap, a: Cell, b: Cell) -> Bool {
  (some(first), some(second)) = (known_at(map, a), known_at(map, b)) else return false
  if cells_at_end(first) != cells_at_end(second) {
    return cells_at_end(first) > cells_at_end(second)
  }

  if time_to_heal(first) != time_to_heal(second) {
    return time_to_heal(first) > time_to_heal(second)
  }

  a.y < b.y or (a.y == b.y and a.x < b.x)
}

// Whether `found` is the first in the ranking to pass the test, or is none and no cell passes it.
spec fn is_first(map: FlipMap, found: Cell?, passes: fn(Cell) -> Bool) -> Bool {
  (if found is some(first) { known_at(map, first) is not none and passes(first) })
    and every cell: Cell {
      if known_at(map, cell) is not none and passes(cell) {
        found is some(first) and (first == cell or is_ahead(map, first, cell))
      }
    }
}

// A better flip has a smaller rank: more cells differ at the end, or else it heals later, or else
// it's earlier in reading order.
fn rank(cell: Cell, outcome: Outcome) -> (Int, Int, Int, Int) {
  match outcome {
    :healed(after) => (0, -after, cell.y, cell.x)
    :apart(cells) | :taken_over(cells) => (-cells, 0, cell.y, cell.x)
  }
}

fn best_where(map: FlipMap, is_wanted: fn(Cell, Outcome) -> Bool) -> Cell? {
  claim is_first(
    map,
    result,
    cell => known_at(map, cell) is some(outcome) and is_wanted(cell, outcome),
  )

  var found: (Cell, Outcome)? = none
  for y, row in map.outcomes {
    invariant if found is some((cell, outcome)) { known_at(map, cell) == outcome }

    for x, known in row {
      invariant is_first(
        map,
        found?.0,
        cell => (cell.y < y or (cell.y == y and cell.x < x))
          and known_at(map, cell) is some(outcome)
          and is_wanted(cell, outcome),
      )

      (cell, outcome) = (Cell { x, y }, known else continue)
      if found is some((other, its)) and rank(other, its) < rank(cell, outcome) { continue }
      if is_wanted(cell, outcome) { found = (cell, outcome) }
    }
  }

  found?.0
}

pub fn best(map: FlipMap) -> Cell? {
  claim is_first(map, result, _ => true)

  best_where(map, (_, _) => true)
}

// The last is followed by the best, and so is a cell that isn't ranked.
pub fn next(map: FlipMap, from: Cell) -> Cell? {
  require map.start.value.has(from)
  claim if any cell: Cell { is_ahead(map, from, cell) } {
    is_first(map, result, cell => is_ahead(map, from, cell))
  } else {
    is_first(map, result, _ => true)
  }

  passed = rank(from, map.outcome(from) else return best(map))
  best_where(map, (cell, outcome) => rank(cell, outcome) > passed) else best(map)
}

pub fn slowest_to_heal(map: FlipMap) -> Cell? {
  claim is_first(map, result, cell => known_at(map, cell) is some(:healed(_)))

  best_where(map, (_, outcome) => outcome is :healed(_))
}
