// How many of its eight neighbors bring a cell to life, and how many keep it alive.

pub type Neighbors = Int where 0 <= it <= 8

// Each array is indexed by a number of live neighbors.
pub data Rule { birth: [Bool; 9], survival: [Bool; 9] }

pub const life = Rule.of([3], [2, 3])

pub fn Rule.of(birth: [Neighbors], survival: [Neighbors]) -> Rule {
  var rule = Rule { birth: [false; 9], survival: [false; 9] }
  for count in birth { rule.birth[count] = true }
  for count in survival { rule.survival[count] = true }
  rule
}
