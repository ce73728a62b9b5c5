import random
import ./grid { Grid }

test "no preset dies out or fills the grid" {
  preset = each(Preset.all)
  var rng = random.new(each(1..=8))
  grid = Grid.scattered(54, 32, preset.density, edit rng).after(preset.rule, 60)
  expect 80 <= grid.population() <= 54 * 32 - 80
}

test "each preset is the rule that's known by its name" {
  expect Preset.all.map(preset => "{preset.title} {preset.rule.notation()}") == [
    "Life B3/S23",
    "HighLife B36/S23",
    "Day & Night B3678/S34678",
    "Amoeba B357/S1358",
    "Maze B3/S12345",
    "Coral B3/S45678",
    "Anneal B4678/S35678",
    "Replicator B1357/S1357",
  ]
}

test "the presets go round in order, and a rule of the player's own is followed by Life" {
  expect Preset.all.map(preset => Int(Preset.after(preset.rule))) == [1, 2, 3, 4, 5, 6, 7, 0]
  expect Preset.after(Rule.of([2], [])) == :life
}
