// Says what has become of a change.
import ./experiment { Experiment, agree_at }
import ./grid { Grid }

pub type Verdict = healed(after: Size) | apart(regions: Size) | taken_over

// To see how widespread the differences are, the grid is cut into this many regions each way.
const regions_per_side = 4
pub const region_count = regions_per_side * regions_per_side
const regions_to_take_over = 12

// Returns none if there's no flip, or it's still to come.
pub fn judge(experiment: Experiment) -> Verdict? {
  claim (result is none) == (experiment.age() is none)

  // A change is called healed only when the two grids are identical, and always when they are.
  claim if result is some(verdict) {
    (verdict is :healed(_)) == (experiment.old_grid() == experiment.new_grid())
  }

  // It healed when it's said to have, and no earlier.
  claim if result is some(:healed(after)) {
    experiment.change is some(change)
      and after <= change.history.generation
      and agree_at(experiment.original, change, after)
      and every age in 0..after { not agree_at(experiment.original, change, age) }
  }

  if experiment.age() is none { return none }
  counts = (try experiment.change).counts
  if experiment.old_grid() == experiment.new_grid() {
    return :healed(counts.find(0) else panic("identical grids have no differences"))
  }

  regions = regions_that_differ(experiment.old_grid(), experiment.new_grid())
  if regions >= regions_to_take_over { :taken_over } else { :apart(regions) }
}

fn regions_that_differ(a: Grid, b: Grid) -> Size {
  var differs = [false; region_count]
  for y, row in a.rows {
    for x, is_alive in row {
      if is_alive != b.rows[y][x] {
        (across, down) = (x * regions_per_side / a.width, y * regions_per_side / a.height)
        differs[down * regions_per_side + across] = true
      }
    }
  }

  differs.count(each => each)
}
