// How many of its eight neighbors bring a cell to life, and how many keep it alive.

pub type Neighbors = Int where 0 <= it <= 8

// Each array is indexed by a number of live neighbors.
pub data Rule { birth: [Bool; 9], survival: [Bool; 9] }

pub type Part = birth | survival

pub const life = Rule.of([3], [2, 3])

pub fn Rule.of(birth: [Neighbors], survival: [Neighbors]) -> Rule {
  claim every count in 0..9 {
    result.birth[count] == birth.has(count) and result.survival[count] == survival.has(count)
  }

  var rule = Rule { birth: [false; 9], survival: [false; 9] }
  for count in birth { rule.birth[count] = true }
  for count in survival { rule.survival[count] = true }
  rule
}

pub fn Rule.counts(self, part: Part) -> [Bool; 9] {
  match part {
    :birth => @birth
    :survival => @survival
  }
}

pub fn Rule.toggled(self, part: Part, count: Neighbors) -> Rule {
  // One neighbor count of one part changes, and nothing else does.
  claim every n in 0..9 {
    (result.birth[n] != @birth[n]) == (part is :birth and n == count)
      and (result.survival[n] != @survival[n]) == (part is :survival and n == count)
  }

  var counts = @counts(part)
  counts[count] = not counts[count]
  match part {
    :birth => Rule { ..self, birth: counts }
    :survival => Rule { ..self, survival: counts }
  }
}

// The usual way to write a rule, such as B3/S23 for Life.
pub fn Rule.notation(self) -> Text { "B{digits(@birth)}/S{digits(@survival)}" }

fn digits(counts: [Bool]) -> Text {
  var text = ""
  for count, is_chosen in counts {
    if is_chosen { text.add_int(count) }
  }

  text
}
