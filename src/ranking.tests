import random
import ./grid { Grid }
import ./preset { Preset }

// Ranks by three stable sorts, from the least important test to the most.
fn plain_ranking(map: FlipMap) -> List<(Cell, Outcome)> {
  var ranked = List<(Cell, Outcome)>()
  for y, row in map.outcomes {
    for x, known in row { ranked.push((Cell { x, y }, known else continue)) }
  }

  ranked.sort_by(((cell, _)) => cell.y * map.start.value.width + cell.x)
  ranked.sort_by(((_, outcome)) => if outcome is :healed(after) { -after } else { 0 })
  ranked.sort_by(((_, outcome)) => match outcome {
    :healed(_) => 0
    :apart(cells) | :taken_over(cells) => -cells
  })

  ranked
}

test "the best, the next and the slowest follow a plain ranking, however much is worked out" (
  seed: u8,
  preset: Preset,
  slices: [u8; 3],
) {
  var rng = random.new(seed)
  grid = Grid.scattered(7, 6, preset.density, edit rng)
  var map = FlipMap.new(Frozen.of(grid), preset.rule, 8)
  for steps in slices {
    map.work(grid.center(), steps)
    ranked = plain_ranking(map)
    cells = ranked.map(((cell, _)) => cell)
    expect best(map) == cells.first()
    expect slowest_to_heal(map) == ranked.first_where(((_, outcome)) => outcome is :healed(_))?.0
    for y in 0..grid.height {
      for x in 0..grid.width {
        place = cells.find(Cell { x, y }) else -1
        expect next(map, Cell { x, y }) == (cells.get(place + 1) else cells.first())
      }
    }
  }
}
