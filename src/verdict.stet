// Says what has become of a change.
import ./experiment { Experiment, agree_at }
import ./grid { Grid }

pub type Verdict = healed(after: Size) | apart(regions: Size) | taken_over

// To see how widespread the differences are, the grid is cut into this many regions each way.
const regions_per_side = 4
pub const region_count = regions_per_side * regions_per_side
const regions_to_take_over = 12

// Whether a position is in the first, second, third or fourth quarter of an axis, counting from 0.
spec fn is_in_quarter(at: Int, quarter: Int, side: Int) -> Bool {
  quarter * side <= 4 * at < (quarter + 1) * side
}

// The 16 regions are numbered in reading order.
spec fn is_in_region(grid: Grid, region: Int, x: Int, y: Int) -> Bool {
  is_in_quarter(x, region % 4, grid.width) and is_in_quarter(y, region / 4, grid.height)
}

// Whether the grids differ within this region, in the first `length` cells of row y.
spec fn differ_in_row(a: Grid, b: Grid, region: Int, y: Int, length: Int) -> Bool {
  any x in 0..length {
    is_in_region(a, region, x, y) and a.rows.get(y)?.get(x) != b.rows.get(y)?.get(x)
  }
}

// The number of regions that hold a difference.
pub spec fn spread(a: Grid, b: Grid) -> Int {
  range_list(0, 16)
    .count(region => any y in 0..a.height { differ_in_row(a, b, region, y, a.width) })
}

// Returns none if there's no flip, or it's still to come.
pub fn judge(experiment: Experiment) -> Verdict? {
  claim (result is none) == (experiment.age() is none)

  // A change is called healed only when the two grids are identical, and always when they are.
  claim if result is some(verdict) {
    (verdict is :healed(_)) == (experiment.old_grid() == experiment.new_grid())
  }

  // It healed when it's said to have, and no earlier.
  claim if result is some(:healed(after)) {
    experiment.change is some(change)
      and after <= change.history.generation
      and agree_at(experiment.original, change, after)
      and every age in 0..after { not agree_at(experiment.original, change, age) }
  }

  // It has taken over exactly while at least 12 of the 16 regions hold a difference.
  spec differing = spread(experiment.old_grid(), experiment.new_grid())
  claim if result is some(:taken_over) { differing >= 12 }
  claim if result is some(:apart(count)) { count == differing and differing < 12 }

  if experiment.age() is none { return none }
  counts = (try experiment.change).counts
  if experiment.old_grid() == experiment.new_grid() {
    return :healed(counts.find(0) else panic("identical grids have no differences"))
  }

  regions = regions_that_differ(experiment.old_grid(), experiment.new_grid())
  if regions >= regions_to_take_over { :taken_over } else { :apart(regions) }
}

fn regions_that_differ(a: Grid, b: Grid) -> Size {
  require b.width == a.width, b.height == a.height
  claim result == spread(a, b)

  var differs = [false; region_count]
  for y, row in a.rows {
    invariant every region in 0..region_count {
      differs[region] == any above in 0..y { differ_in_row(a, b, region, above, a.width) }
    }

    spec before = differs
    for x, is_alive in row {
      invariant every region in 0..region_count {
        differs[region] == (before[region] or differ_in_row(a, b, region, y, x))
      }

      if is_alive != b.rows[y][x] {
        (across, down) = (x * regions_per_side / a.width, y * regions_per_side / a.height)
        differs[down * regions_per_side + across] = true
      }
    }
  }

  differs.count(each => each)
}
