import random
import ./grid { Grid }

test "no preset dies out or fills the grid" {
  preset = each(Preset.all)
  var rng = random.new(each(1..=8))
  grid = Grid.scattered(54, 32, preset.density, edit rng).after(preset.rule, 60)
  expect 80 <= grid.population() <= 54 * 32 - 80
}
