// Well-known rules, each with a density at which it's worth watching.
import ./grid { Percent }
import ./rule { Rule }

pub table Preset | title: Str    | rule: Rule                             | density: Percent {
  life           | "Life"        | rule.life                              | 30
  high_life      | "HighLife"    | Rule.of([3, 6], [2, 3])                | 30
  day_and_night  | "Day & Night" | Rule.of([3, 6, 7, 8], [3, 4, 6, 7, 8]) | 50
  amoeba         | "Amoeba"      | Rule.of([3, 5, 7], [1, 3, 5, 8])       | 40
  maze           | "Maze"        | Rule.of([3], [1, 2, 3, 4, 5])          | 5
  coral          | "Coral"       | Rule.of([3], [4, 5, 6, 7, 8])          | 45
  anneal         | "Anneal"      | Rule.of([4, 6, 7, 8], [3, 5, 6, 7, 8]) | 50
  replicator     | "Replicator"  | Rule.of([1, 3, 5, 7], [1, 3, 5, 7])    | 5
}

pub fn Preset.of(chosen: Rule) -> Preset? {
  Preset.all.first_where(preset => preset.rule == chosen)
}

// The preset that follows this rule, or the first if the rule is the player's own.
pub fn Preset.after(chosen: Rule) -> Preset {
  current = Preset.of(chosen) else return Preset.all[0]
  Preset.all[(Int(current) + 1) % Preset.all.size]
}
